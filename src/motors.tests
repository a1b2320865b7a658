import ./layouts { with_gaps }
import ./planner

fn job_for(rail: Rail, aisle: Int) -> Job {
  Job(rail, aisle, planner.plan(rail, aisle) else panic("the aisle can be opened"))
}

fn Job.running(self, rail: Rail) -> List<Int> {
  List.filled_by(rail.carriage_count(), at => at + 1).filter(number => @motor(number) is not none)
}

fn Job.finish(edit self, edit rail: Rail) -> Int {
  var ticks = 0
  while not @is_done() {
    @tick(edit rail)
    ticks += 1
  }

  ticks
}

test "the furthest carriage sets off first, and the others follow a tick apart" {
  var rail = Rail(3, 1), job = job_for(rail, 0)
  expect job.running(rail) == []
  job.tick(edit rail)
  expect job.running(rail) == [3] and rail.gaps() == [0, 0, 50, 850]
  job.tick(edit rail)
  expect job.running(rail) == [2, 3] and rail.gaps() == [0, 50, 50, 800]
  expect job.finish(edit rail) == 18
  expect job.running(rail) == [] and rail.gaps() == [900, 0, 0, 0]
}

test "a sealed section waits for all of its motors, and then rolls as one" {
  var rail = Rail(3, 1)
  rail.record(:seal(1, 2))
  var job = job_for(rail, 0)
  for running in [[3], [2, 3]] {
    job.tick(edit rail)
    expect job.running(rail) == running and rail.gaps() == [0, 0, 0, 900]
  }

  job.tick(edit rail)
  expect job.running(rail) == [1, 2, 3] and rail.gaps() == [50, 0, 0, 850]
}

test "a job gathers scraps from both sides, and takes no more than it needs" {
  var rail = with_gaps([130, 275, 20, 1375]), job = job_for(rail, 2)
  _ = job.finish(edit rail)
  expect rail.gaps() == [130, 275, 900, 495]

  rail = with_gaps([900, 0, 0, 333, 20, 100, 447])
  rail.record(:carriage(1, :lock))
  job = job_for(rail, 4)
  _ = job.finish(edit rail)
  expect rail.gaps() == [900, 0, 0, 0, 900, 0, 0]
}

test "a job has to stop for someone in its way, but not for someone in the aisle that it opens" {
  var rail = Rail(3, 1), job = job_for(rail, 1)
  for _ in 0..5 { job.tick(edit rail) }

  rail.record(:aisle(1, :enter))
  expect job.may_continue(rail)
  rail.record(:aisle(each(2, 3), :enter))
  expect not job.may_continue(rail)
}

type Scrap = Int where 0 <= it <= 400

test "a job opens its aisle by moving the carriages of its plan and no others" (
  scraps: [Scrap; 4],
  seals: [Bool; 4],
  aisle: u8,
) {
  gaps = List.filled_by(4, at => if seals[at] { 0 } else { Int(scraps[at]) })
  var rail = with_gaps(gaps[..2] + [1800 - gaps.sum()] + gaps[2..])
  for at, gap in rail.gaps() {
    if gap == 0 { rail.record(:seal(at, at)) }
  }

  target = Int(aisle) % 5
  span = planner.plan(rail, target) else return
  if span.carriage_count() == 0 { return }

  before = rail.offsets
  var job = Job(rail, target, span)
  _ = job.finish(edit rail)
  expect rail.gap(target) == aisle_width
  for number, offset in rail.offsets {
    expect (offset != before[number]) == (span.first < number <= span.last)
  }
}
