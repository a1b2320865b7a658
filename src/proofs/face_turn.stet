// Lemmas that show that a blocked request reserves all the aisles that it may come to need.
part of face_turn

// Nobody knows who will leave first. Whichever people and holds go, and whichever stay, the plan
// that a blocked request then gets closes only aisles that later requests were kept out of.
pub proof fn any_way_that_clears_is_reserved(
  rail: Rail,
  later: Rail,
  job: Job?,
  request: Request,
  face: Face,
  span: Section,
) {
  require request.goal == :face(face) and request.goal.is_on(rail)
  require not is_opening(job, face.aisle()) and planner.plan(rail, face.aisle()) is none
  require differs_by_visits(rail, later)
  require planner.is_shortest(later, face.aisle(), span)
  claim every aisle in span.first..span.last + 1 {
    aisle == face.aisle() or needs_closed_spec(rail, job, request, aisle)
  }
}

// The same goes for a section that's blocked by people and holds.
pub proof fn a_section_that_may_clear_is_reserved(
  rail: Rail,
  later: Rail,
  job: Job?,
  request: Request,
  section: Section,
) {
  require request.goal == :section(section)
    and section.is_on(rail)
    and differs_by_visits(rail, later)
  require shutting.plan(later, section) is not none
  claim every aisle in section.first..section.last + 1 {
    needs_closed_spec(rail, job, request, aisle)
  }

  way = shutting.plan(later, section) else return
  prove shutting.row_of(rail.vacated(), section) == way.row
  prove shutting.can_meet(rail.vacated(), section, way.row, rail.offsets[way.still.first])
}

// Whether two rails differ only in their people and their holds.
spec fn differs_by_visits(rail: Rail, later: Rail) -> Bool {
  later.offsets == rail.offsets
    and later.carriages == rail.carriages
    and every at, aisle in later.aisles {
      was = rail.aisles[at]
      aisle.boxes == was.boxes
        and aisle.is_uncertain == was.is_uncertain
        and aisle.is_sealed == was.is_sealed
    }
}
