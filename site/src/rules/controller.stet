// How a blower's controller chooses which path to blow next.
import ./ticks

// The claims, here and in post.stet, have their own 25, so that a slip here fails the proof.
pub const overdue_after = 25 * ticks.per_second

// The capsules that wait to go one way along one path. `waited` is the longest of their waits.
pub data Backlog { size: Int, waited: Int }

pub fn Backlog.is_overdue(self) -> Bool {
  claim result == (@waited >= 25 * ticks.per_second)

  @waited >= overdue_after
}

// Returns the position of the backlog to serve.
pub fn choose(backlogs: [Backlog]) -> Size? {
  claim (result is none) == backlogs.is_empty()
  claim if result is some(chosen) {
    chosen < backlogs.size and may_serve(backlogs[chosen], backlogs)
  }

  // However busy the other paths are, none that has waited less gets ahead of an overdue one.
  claim every late in backlogs {
    if late.is_overdue() {
      result is some(chosen) and backlogs[chosen].waited >= late.waited
    }
  }

  if backlogs.is_empty() { return none }
  var best = 0
  for at, backlog in backlogs {
    if backlog.outranks(backlogs[best]) { best = at }
  }

  best
}

// The fullest is served unless one is overdue.
pub spec fn may_serve(chosen: Backlog, backlogs: [Backlog]) -> Bool {
  if backlogs.any(backlog => backlog.is_overdue()) {
    chosen.is_overdue()
  } else {
    backlogs.all(backlog => backlog.size <= chosen.size)
  }
}

fn Backlog.outranks(self, other: Backlog) -> Bool {
  if @is_overdue() or other.is_overdue() {
    (@waited, @size) > (other.waited, other.size)
  } else {
    (@size, @waited) > (other.size, other.waited)
  }
}
