// Gathers the waiting capsules into queues, and has each idle blower serve one of them.
import ./controller { Backlog }
import ./fairness {
  awaits, crowd, has_had_its_turn, has_mail, is_fair, is_filled_in_turn, is_next, since, waits_for,
}
import ./hex { Cell }
import ./network
import ./path { Leg }
import ./post { Post }
import ./routes { Routes }
import ./volley

part proofs/dispatch

// `numbers` are the capsules that want this leg next, beginning with the one that has waited
// longest.
pub data Queue { leg: Leg, numbers: List<Int>, waited: Int }

pub fn Queue.backlog(self) -> Backlog { Backlog { size: @numbers.size, waited: @waited } }

// It has each capsule that awaits its leg once, and no other, in the order of their waits.
spec fn Queue.is_true_to(self, post: Post, routes: Routes) -> Bool {
  @numbers.size == crowd(post, @leg, routes)
    and @numbers.size > 0
    and (every number in @numbers {
      post.capsules.get(number) is some(capsule) and awaits(capsule, @leg, routes)
    })
    and (every number, capsule in post.capsules {
      not awaits(capsule, @leg, routes) or @numbers.has(number)
    })
    and (every later in 0..@numbers.size {
      every earlier in 0..later {
        @numbers[earlier] != @numbers[later]
          and since(post.capsules[@numbers[earlier]]) <= since(post.capsules[@numbers[later]])
      }
    })
    and @waited == post.air.now - since(post.capsules[@numbers[0]])
}

// A queue for each of the blower's legs that a capsule is waiting for.
pub fn queues(post: Post, routes: Routes, blower: Cell) -> List<Queue> {
  claim every queue in result {
    queue.leg.path.blower() == blower and queue.is_true_to(post, routes)
  }

  claim every _, capsule in post.capsules {
    every leg in routes.legs {
      if leg.path.blower() == blower and awaits(capsule, leg, routes) {
        result.any(queue => queue.leg == leg)
      }
    }
  }

  gather(post, routes, blower).map((leg, arrivals) => line_up(leg, arrivals, post, routes))
}

fn gather(post: Post, routes: Routes, blower: Cell) -> Map<Leg, List<(Int, Int)>> {
  claim every leg, arrivals in result {
    leg.path.blower() == blower and are_all_for(arrivals, leg, post, routes)
  }

  claim every _, capsule in post.capsules {
    every leg in routes.legs {
      if leg.path.blower() == blower and awaits(capsule, leg, routes) { result.has(leg) }
    }
  }

  var waits = Map<Leg, List<(Int, Int)>>()
  for number, capsule in post.capsules {
    invariant every leg, arrivals in waits {
      leg.path.blower() == blower
        and arrivals.size > 0
        and are_some_for(arrivals, leg, post, routes)
    }

    invariant every _, arrivals in waits {
      every arrival in arrivals { not _rest.has(arrival.1) }
    }

    invariant every leg: Leg {
      if leg.path.blower() == blower {
        (waits.get(leg)?.size else 0) + _rest.entry_list()
            .count((MapEntry { key: _, value: other }) => awaits(other, leg, routes))
          == crowd(post, leg, routes)
      }
    }

    invariant every done, other in post.capsules {
      every leg: Leg {
        if not _rest.has(done) and leg.path.blower() == blower and awaits(other, leg, routes) {
          waits.get(leg) is some(arrivals) and arrivals.has((since(other), done))
        }
      }
    }

    :waiting(cell, time) = capsule.place else continue
    leg = routes.legs[routes.next_leg(cell, capsule.letter.to) else continue]
    if leg.path.blower() == blower { waits.get_or_insert(leg, []).push((time, number)) }
  }

  waits
}

fn line_up(leg: Leg, arrivals: [(Int, Int)], post: Post, routes: Routes) -> Queue {
  proved require are_all_for(arrivals, leg, post, routes)
  claim result.leg == leg and result.is_true_to(post, routes)

  in_turn = arrivals.sorted()
  prove are_all_for(in_turn, leg, post, routes)
  Queue { leg, numbers: in_turn.map(((_, number)) => number), waited: post.air.now - in_turn[0].0 }
}

// Gives each of these blowers its turn, and notes in `served` what each new volley was taken from.
pub fn serve_each(
  edit post: Post,
  routes: Routes,
  blowers: [Cell],
  edit served: Map<Cell, Backlog>,
) {
  claim every blower: Cell {
    has_had_its_turn(blower, blowers.has(blower), old post, post, routes)
  }

  claim post.has_only_boarded_since(old post)

  for turn, blower in blowers {
    invariant every other: Cell {
      has_had_its_turn(other, blowers[..turn].has(other), old post, post, routes)
    }

    invariant post.has_only_boarded_since(old post)
    invariant every number, was in (old post).capsules {
      every other: Cell {
        if waits_for(was, other, routes) and not post.air.volleys.has(other) {
          post.capsules.get(number) == was
        }
      }
    }

    prove if not post.air.volleys.has(blower) {
      fairness.has_same_mail(old post, post, blower, routes)
    }

    if not post.air.volleys.has(blower) {
      proof fairness.only_its_own_mail_counts(old post, post, blower, routes)
    }

    if serve(edit post, routes, blower) is some(backlog) { served[blower] = backlog }
  }
}

// Blows the head of the queue that the controller chooses, and returns that queue's backlog. It
// does nothing if the blower is already running.
pub fn serve(edit post: Post, routes: Routes, blower: Cell) -> ignorable Backlog? {
  claim (result is not none)
    == (not (old post).air.volleys.has(blower) and has_mail(old post, blower, routes))
  claim if result is none { identical(post, old post) }
  claim if result is not none {
    post.air.volleys.get(blower) is some(running)
      and is_fair(running, old post, routes)
      and every seat in 0..running.size {
        is_filled_in_turn(seat, running.leg, old post, post, routes)
      }
  }

  // An overdue capsule never sees its blower set off without one that has waited as long.
  claim every _, late in (old post).capsules {
    if result is not none and waits_for(late, blower, routes) and late.is_overdue(post.air.now) {
      any number, first in (old post).capsules {
        post.capsules.get(number)?.place == :riding(blower, 0)
          and waits_for(first, blower, routes)
          and since(first) <= since(late)
      }
    }
  }

  // It touches no other blower's capsules or volley.
  claim post.has_only_blown(blower, old post)
  claim every number, was in (old post).capsules {
    post.capsules.get(number) == was
      or (waits_for(was, blower, routes)
        and post.capsules.get(number)?.place is some(:riding(_, _)))
  }

  if post.air.volleys.has(blower) { return none }
  waiting = queues(post, routes, blower)
  backlogs = waiting.map(queue => queue.backlog())
  best = try controller.choose(backlogs)
  chosen = waiting[best]
  proof choice_is_fair(waiting, best, post, routes, blower)
  blow_head(edit post, chosen, routes)
  chosen.backlog()
}

// The blower is idle and shares no tube with another, so its way is always clear.
fn blow_head(edit post: Post, queue: Queue, routes: Routes) {
  proved require queue.is_true_to(post, routes)
    and not post.air.volleys.has(queue.leg.path.blower())
  claim post.air.volleys.get(queue.leg.path.blower()) is some(running)
    and running.leg == queue.leg
    and running.size == min(queue.numbers.size, 12)
  claim every seat in 0..min(queue.numbers.size, 12) {
    is_filled_in_turn(seat, queue.leg, old post, post, routes)
  }

  claim post.capsules.get(queue.numbers[0])?.place == :riding(queue.leg.path.blower(), 0)
  claim post.has_only_blown(queue.leg.path.blower(), old post)
  claim every number, was in (old post).capsules {
    post.capsules.get(number) == was
      or (awaits(was, queue.leg, routes)
        and post.capsules.get(number)?.place is some(:riding(_, _)))
  }

  head = queue.numbers[..min(queue.numbers.size, volley.most_seats)]
  prove if post.network.paths.has(queue.leg.path) { post.air.is_clear(queue.leg.path) } by {
    prove every _, running in post.air.volleys {
      running.leg.path.is_apart_from(queue.leg.path)
    } by {
      network.territories_are_apart(post.network, running.leg.path, queue.leg.path)
    }
  }

  post.blow(queue.leg, head)
  prove every number, left in post.capsules {
    if awaits(left, queue.leg, routes) {
      not head.has(number) and (old post).capsules.get(number) == left and queue.numbers.has(number)
    }
  }

  prove every seat in 0..head.size {
    is_filled_in_turn(seat, queue.leg, old post, post, routes)
  } by {
    prove (old post).capsules.get(head[seat]) is some(rider) and awaits(rider, queue.leg, routes)
    prove post.capsules.get(head[seat])?.place == :riding(queue.leg.path.blower(), seat)
    prove every number, left in post.capsules {
      not awaits(left, queue.leg, routes) or since((old post).capsules[head[seat]]) <= since(left)
    }
  }
}
