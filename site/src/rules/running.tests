// Helpers for the tests that let a town's time pass.
import ./engineer
import ./ticks
import ./town { Town }

pub fn run(edit town: Town, seconds: Int) {
  for _ in 0..seconds * ticks.per_second { town.tick() }
}

// Returns each job that the engineer did: how many seconds into the run that was, and what was said
// of it.
pub fn run_with_engineer(edit town: Town, seconds: Int) -> ignorable List<(Int, Text)> {
  var jobs = List<(Int, Text)>()
  for tick in 1..=seconds * ticks.per_second {
    town.tick()
    if engineer.visit(edit town) is some(job) { jobs.push((tick / ticks.per_second, job.summary)) }
  }

  jobs
}

pub fn run_until_built(edit town: Town) {
  while town.plan is not none { town.tick() }
}
