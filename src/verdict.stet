// What can be done for a waiting request now.
import ./motors { Task }
import ./requests { RequestId }

pub type Verdict =
  | serve              // Its aisle is open.
  | seal               // Its section is shut and clear.
  | start(Task)        // The motors can start on this plan.
  | opening            // The motors are opening its aisle.
  | closing            // The motors are shutting its section.
  | motors_busy        // The motors are working for another request.
  | behind(RequestId)  // This request has to go first.
  | blocked            // There's no safe way to open its aisle, or to shut its section.
  | no_room            // Its section is clear, but every other aisle is sealed.
