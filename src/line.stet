// The order of the line of waiting requests, and how a HURRY changes it.
part of requests

// A request is overdue once this many later ones have been hurried. It's enough for all the rest of
// a full vault to go first.
const overdue_after = 500

// An overdue request takes its turn with the urgent ones, or they could keep it waiting forever.
pub fn Request.has_priority(self) -> Bool { @is_urgent or @times_passed >= overdue_after }

// The order of the line: the requests with priority and then the ordinary ones, each oldest first.
pub fn Request.is_ahead_of(self, other: Request) -> Bool {
  if @has_priority() == other.has_priority() { Int(@id) < Int(other.id) } else { @has_priority() }
}

pub spec fn is_in_line_order(requests: [Request]) -> Bool {
  every later in 0..requests.size {
    every earlier in 0..later {
      requests[earlier].is_ahead_of(requests[later]) and requests[earlier].id != requests[later].id
    }
  }
}

// Nobody is ahead of an urgent or overdue request but an older one of those, and nobody else is
// ahead of an older request.
pub proof fn only_priority_passes(line: [Request], earlier: Int, later: Int) {
  require is_in_line_order(line) and 0 <= earlier < later < line.size

  spec is_older = Int(line[earlier].id) < Int(line[later].id)
  spec may_pass = line[earlier].is_urgent or line[earlier].times_passed >= 500
  claim is_older or may_pass
  claim if line[later].is_urgent or line[later].times_passed >= 500 { is_older and may_pass }
}

// The line once the request with this id has been hurried.
pub fn hurried(waiting: [Request], id: RequestId) -> List<Request> {
  proved require is_in_line_order(waiting)
  claim never panics
  claim is_in_line_order(result)
  claim every was in waiting { result.has(after_hurry_spec(was, id)) }
  claim every request in result {
    any was in waiting { request == after_hurry_spec(was, id) }
  }

  var line = waiting.map(request => request.after_hurry(id))
  line.sort_with((first, second) => first.is_ahead_of(second))
  line
}

fn Request.after_hurry(self, id: RequestId) -> Request {
  if @id == id { return Request { ..self, is_urgent: true } }
  if Int(@id) > Int(id) or @has_priority() { return self }
  Request { ..self, times_passed: @times_passed + 1 }
}

// A HURRY makes only its own request urgent, and counts against each older, ordinary one.
pub spec fn after_hurry_spec(was: Request, id: RequestId) -> Request {
  is_passed = Int(was.id) < Int(id) and not was.is_urgent and was.times_passed < 500
  Request {
    ..was,
    is_urgent: was.is_urgent or was.id == id,
    times_passed: if is_passed { was.times_passed + 1 } else { was.times_passed },
  }
}
