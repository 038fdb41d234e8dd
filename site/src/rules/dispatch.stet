// Gathers the waiting capsules into queues, and has each idle blower serve one of them.
import ./controller { Backlog }
import ./hex { Cell }
import ./path { Leg }
import ./post { Capsule, Post }
import ./routes { Routes }
import ./volley

// `numbers` are the capsules that want this leg next, beginning with the one that has waited
// longest.
pub data Queue { leg: Leg, numbers: List<Int>, waited: Int }

pub fn Queue.backlog(self) -> Backlog { Backlog { size: @numbers.size, waited: @waited } }

// The capsule is waiting, and its route goes on by this leg.
pub spec fn awaits(capsule: Capsule, leg: Leg, routes: Routes) -> Bool {
  capsule.place is :waiting(cell, _)
    and routes.next_leg(cell, capsule.letter.to) is some(at)
    and routes.legs[at] == leg
}

pub spec fn crowd(post: Post, leg: Leg, routes: Routes) -> Int {
  post.capsules.entry_list()
    .count((MapEntry { key: _, value: capsule }) => awaits(capsule, leg, routes))
}

// It has each capsule that awaits its leg, once, and no other. Each number follows the tick at
// which that capsule began to wait.
spec fn are_all_for(arrivals: [(Int, Int)], leg: Leg, post: Post, routes: Routes) -> Bool {
  arrivals.size == crowd(post, leg, routes)
    and arrivals.size > 0
    and are_some_for(arrivals, leg, post, routes)
    and every number, capsule in post.capsules {
      if awaits(capsule, leg, routes) { arrivals.has((since(capsule), number)) }
    }
}

spec fn are_some_for(arrivals: [(Int, Int)], leg: Leg, post: Post, routes: Routes) -> Bool {
  (every arrival in arrivals {
    post.capsules.get(arrival.1) is some(capsule)
      and awaits(capsule, leg, routes)
      and since(capsule) == arrival.0
  })
    and every later in 0..arrivals.size {
      every earlier in 0..later { arrivals[earlier].1 != arrivals[later].1 }
    }
}

pub spec fn since(capsule: Capsule) -> Int {
  if capsule.place is :waiting(_, time) { time } else { 0 }
}

// It has each capsule that awaits its leg once, and no other, in the order of their waits.
spec fn Queue.is_true_to(self, post: Post, routes: Routes) -> Bool {
  @numbers.size == crowd(post, @leg, routes)
    and @numbers.size > 0
    and (every number in @numbers {
      post.capsules.get(number) is some(capsule) and awaits(capsule, @leg, routes)
    })
    and (every number, capsule in post.capsules {
      not awaits(capsule, @leg, routes) or @numbers.has(number)
    })
    and (every later in 0..@numbers.size {
      every earlier in 0..later {
        @numbers[earlier] != @numbers[later]
          and since(post.capsules[@numbers[earlier]]) <= since(post.capsules[@numbers[later]])
      }
    })
    and @waited == post.air.now - since(post.capsules[@numbers[0]])
}

// A queue for each of the blower's legs that a capsule is waiting for.
pub fn queues(post: Post, routes: Routes, blower: Cell) -> List<Queue> {
  claim every queue in result {
    queue.leg.path.blower() == blower and queue.is_true_to(post, routes)
  }

  claim every _, capsule in post.capsules {
    every leg in routes.legs {
      if leg.path.blower() == blower and awaits(capsule, leg, routes) {
        result.any(queue => queue.leg == leg)
      }
    }
  }

  gather(post, routes, blower).map((leg, arrivals) => line_up(leg, arrivals, post, routes))
}

fn gather(post: Post, routes: Routes, blower: Cell) -> Map<Leg, List<(Int, Int)>> {
  claim every leg, arrivals in result {
    leg.path.blower() == blower and are_all_for(arrivals, leg, post, routes)
  }

  claim every _, capsule in post.capsules {
    every leg in routes.legs {
      if leg.path.blower() == blower and awaits(capsule, leg, routes) { result.has(leg) }
    }
  }

  var waits = Map<Leg, List<(Int, Int)>>()
  for number, capsule in post.capsules {
    invariant every leg, arrivals in waits {
      leg.path.blower() == blower
        and arrivals.size > 0
        and are_some_for(arrivals, leg, post, routes)
    }

    invariant every _, arrivals in waits {
      every arrival in arrivals { not _rest.has(arrival.1) }
    }

    invariant every leg: Leg {
      if leg.path.blower() == blower {
        (waits.get(leg)?.size else 0) + _rest.entry_list()
            .count((MapEntry { key: _, value: other }) => awaits(other, leg, routes))
          == crowd(post, leg, routes)
      }
    }

    invariant every done, other in post.capsules {
      every leg: Leg {
        if not _rest.has(done) and leg.path.blower() == blower and awaits(other, leg, routes) {
          waits.get(leg) is some(arrivals) and arrivals.has((since(other), done))
        }
      }
    }

    :waiting(cell, time) = capsule.place else continue
    leg = routes.legs[routes.next_leg(cell, capsule.letter.to) else continue]
    if leg.path.blower() == blower { waits.get_or_insert(leg, []).push((time, number)) }
  }

  waits
}

fn line_up(leg: Leg, arrivals: [(Int, Int)], post: Post, routes: Routes) -> Queue {
  proved require are_all_for(arrivals, leg, post, routes)
  claim result.leg == leg and result.is_true_to(post, routes)

  in_turn = arrivals.sorted()
  prove are_all_for(in_turn, leg, post, routes)
  Queue { leg, numbers: in_turn.map(((_, number)) => number), waited: post.air.now - in_turn[0].0 }
}

// Blows the head of the queue that the controller chooses, and returns that queue's backlog. It
// does nothing if the blower is already running.
pub fn serve(edit post: Post, routes: Routes, blower: Cell) -> ignorable Backlog? {
  if post.air.volleys.has(blower) { return none }
  waiting = queues(post, routes, blower)
  chosen = waiting[try controller.choose(waiting.map(queue => queue.backlog()))]
  post.blow(chosen.leg, chosen.numbers[..min(chosen.numbers.size, volley.most_seats)])
  chosen.backlog()
}
