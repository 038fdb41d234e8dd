// What dispatch.stet's proofs need along the way.
part of dispatch

// An arrival is the tick at which a capsule began to wait, and its number. These are of each
// capsule that awaits the leg, once, and of no other.
spec fn are_all_for(arrivals: [(Int, Int)], leg: Leg, post: Post, routes: Routes) -> Bool {
  arrivals.size == crowd(post, leg, routes)
    and arrivals.size > 0
    and are_some_for(arrivals, leg, post, routes)
    and every number, capsule in post.capsules {
      if awaits(capsule, leg, routes) { arrivals.has((since(capsule), number)) }
    }
}

spec fn are_some_for(arrivals: [(Int, Int)], leg: Leg, post: Post, routes: Routes) -> Bool {
  (every arrival in arrivals {
    post.capsules.get(arrival.1) is some(capsule)
      and awaits(capsule, leg, routes)
      and since(capsule) == arrival.0
  })
    and every later in 0..arrivals.size {
      every earlier in 0..later { arrivals[earlier].1 != arrivals[later].1 }
    }
}

// What the controller promises about its backlogs holds of the capsules that they were counted
// from.
proof fn choice_is_fair(waiting: [Queue], best: Int, post: Post, routes: Routes, blower: Cell) {
  require 0 <= best < waiting.size
  require every queue in waiting {
    queue.leg.path.blower() == blower and queue.is_true_to(post, routes)
  }

  require every _, capsule in post.capsules {
    every leg in routes.legs {
      if leg.path.blower() == blower and awaits(capsule, leg, routes) {
        waiting.any(queue => queue.leg == leg)
      }
    }
  }

  require every queue in waiting {
    if queue.waited >= controller.overdue_after { queue.waited <= waiting[best].waited }
  }

  require waiting[best].waited >= controller.overdue_after
    or every queue in waiting { queue.numbers.size <= waiting[best].numbers.size }
  claim is_next(waiting[best].leg, post, routes)
  claim post.capsules.get(waiting[best].numbers[0]) is some(first)
    and waits_for(first, blower, routes)
    and every _, late in post.capsules {
      if waits_for(late, blower, routes) and late.is_overdue(post.air.now) {
        since(first) <= since(late)
      }
    }

  spec chosen = waiting[best]
  spec first = post.capsules[chosen.numbers[0]]
  prove awaits(first, chosen.leg, routes) and waits_for(first, blower, routes)
  prove every _, capsule in post.capsules {
    if waits_for(capsule, blower, routes) {
      any queue in waiting {
        awaits(capsule, queue.leg, routes) and queue.waited >= post.air.now - since(capsule)
      }
    }
  }

  prove every other in routes.legs {
    if other.path.blower() == blower and crowd(post, other, routes) > 0 {
      any queue in waiting { queue.leg == other }
    }
  }
}
