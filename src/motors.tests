import ./layouts { with_gaps }
import ./planner

fn job_for(rail: Rail, aisle: Int) -> Job {
  Job(rail, :open(aisle, planner.plan(rail, aisle) else panic("the aisle can be opened")))
}

fn job_to_shut(rail: Rail, first: Int, last: Int) -> Job {
  section = Section(first, last)
  Job(rail, :shut(section, shutting.plan(rail, section) else panic("the section can be shut")))
}

fn Job.running(self, rail: Rail) -> List<Int> {
  List.filled_by(rail.carriage_count(), at => at + 1).filter(number => @motor(number) is not none)
}

fn Job.finish(edit self, edit rail: Rail) -> Int {
  var ticks = 0
  while not @is_done() {
    @tick(edit rail)
    ticks += 1
  }

  ticks
}

test "the furthest carriage sets off first, and the others follow a tick apart" {
  var rail = Rail(3, 1), job = job_for(rail, 0)
  expect job.running(rail) == []
  job.tick(edit rail)
  expect job.running(rail) == [3] and rail.gaps() == [0, 0, 50, 850]
  job.tick(edit rail)
  expect job.running(rail) == [2, 3] and rail.gaps() == [0, 50, 50, 800]
  expect job.finish(edit rail) == 18
  expect job.running(rail) == [] and rail.gaps() == [900, 0, 0, 0]
}

test "a sealed section waits for all of its motors, and then rolls as one" {
  var rail = Rail(3, 1)
  rail.record(:seal(Section(1, 2)))
  var job = job_for(rail, 0)
  for running in [[3], [2, 3]] {
    job.tick(edit rail)
    expect job.running(rail) == running and rail.gaps() == [0, 0, 0, 900]
  }

  job.tick(edit rail)
  expect job.running(rail) == [1, 2, 3] and rail.gaps() == [50, 0, 0, 850]
}

test "a job gathers scraps from both sides, and takes no more than it needs" {
  var rail = with_gaps([130, 275, 20, 1375]), job = job_for(rail, 2)
  _ = job.finish(edit rail)
  expect rail.gaps() == [130, 275, 900, 495]

  rail = with_gaps([900, 0, 0, 333, 20, 100, 447])
  rail.record(:carriage(1, :lock))
  job = job_for(rail, 4)
  _ = job.finish(edit rail)
  expect rail.gaps() == [900, 0, 0, 0, 900, 0, 0]
}

test "a job has to stop for someone in its way, but not for someone in the aisle that it opens" {
  var rail = Rail(3, 1), job = job_for(rail, 1)
  for _ in 0..5 { job.tick(edit rail) }

  rail.record(:aisle(1, :enter))
  expect job.may_continue(rail)
  rail.record(:aisle(each(2, 3), :enter))
  expect not job.may_continue(rail)
}

test "a section is shut from both sides, with one motor starting in each tick" {
  var rail = with_gaps([0, 0, 900, 0, 0, 0, 900, 0, 0]), job = job_to_shut(rail, 1, 7)
  for running in [[7], [7, 8], [2, 7, 8], [1, 2, 7, 8]] {
    job.tick(edit rail)
    expect job.running(rail) == running
  }

  expect job.finish(edit rail) == 17
  expect rail.gaps() == [900, 0, 0, 0, 0, 0, 0, 0, 900]
}

test "a carriage may roll the whole length of the spare floor to shut a section" {
  var rail = with_gaps([1800, 0, 0]), job = job_to_shut(rail, 0, 1)
  expect job.finish(edit rail) == 37 and rail.gaps() == [0, 0, 1800]
}

test "shutting has to stop for a doubt anywhere in the section, but not for someone beside it" {
  var rail = with_gaps([0, 900, 0, 0, 0]), job = job_to_shut(rail, 1, 3)
  job.tick(edit rail)
  rail.record(:aisle(0, :enter))
  expect job.may_continue(rail)
  rail.record(:aisle(each(1, 2, 3), :glitch))
  expect not job.may_continue(rail)
}

type Scrap = Int where 0 <= it <= 400

test "a job opens its aisle by moving the carriages of its plan and no others" (
  scraps: [Scrap; 4],
  seals: [Bool; 4],
  aisle: u8,
) {
  gaps = List.filled_by(4, at => if seals[at] { 0 } else { Int(scraps[at]) })
  var rail = with_gaps(gaps[..2] + [1800 - gaps.sum()] + gaps[2..])
  for at, gap in rail.gaps() {
    if gap == 0 { rail.record(:seal(Section(at, at))) }
  }

  target = Int(aisle) % 5
  span = planner.plan(rail, target) else return
  if span.carriage_count() == 0 { return }

  before = rail.offsets
  var job = Job(rail, :open(target, span))
  _ = job.finish(edit rail)
  expect rail.gap(target) == aisle_width
  for number, offset in rail.offsets {
    expect (offset != before[number]) == (span.first < number <= span.last)
  }
}
