// Requests to open a face or to secure a section.
part line

import ./rail { Rail, Section, Side }

pub type ClientId = distinct Int
pub type RequestId = distinct Int

// Any number that a client can send. The vault may have no such carriage.
pub type CarriageNumber = Int where it >= 0

pub data Face { carriage: CarriageNumber, side: Side }

// The aisle that you stand in to reach it.
pub fn Face.aisle(self) -> Int {
  if @side is :left { @carriage - 1 } else { @carriage }
}

pub fn Face.label(self) -> Text { "{@carriage}{if @side is :left { "L" } else { "R" }}" }

// A face is to be opened and held, and a section is to be shut and sealed.
pub type Goal = face(Face) | section(Section)

pub fn Goal.label(self) -> Text {
  match self {
    :face(face) => face.label()
    :section(section) => "secure:{section.first}-{section.last}"
  }
}

pub spec fn Goal.is_on(self, rail: Rail) -> Bool {
  match self {
    :face(face) => 1 <= face.carriage <= rail.carriage_count()
    :section(section) => section.is_on(rail)
  }
}

pub data Request {
  id: RequestId,
  client: ClientId,
  goal: Goal,
  is_repeat: Bool,  // Its client already held the aisle when it asked.
  is_urgent: Bool = false,
  times_passed: Size = 0,  // how many later requests were hurried before it had priority
}

// Whether it's for a face in this aisle.
pub fn Request.wants(self, aisle: Int) -> Bool { @goal is :face(face) and face.aisle() == aisle }

pub fn Request.is_for(self, client: ClientId, aisle: Int) -> Bool {
  @client == client and @wants(aisle)
}
