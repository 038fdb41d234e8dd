// What it means for a blower to serve its capsules fairly, in terms of the ledger alone. None of
// this runs. It's what the claims in dispatch.stet and town.stet are written in.
import ./hex { Cell }
import ./path { Leg }
import ./post { Capsule, Post }
import ./routes { Routes }
import ./volley { Volley }

// The capsule is waiting, and its route goes on by this leg.
pub spec fn awaits(capsule: Capsule, leg: Leg, routes: Routes) -> Bool {
  capsule.place is :waiting(cell, _)
    and routes.next_leg(cell, capsule.letter.to) is some(at)
    and routes.legs[at] == leg
}

pub spec fn crowd(post: Post, leg: Leg, routes: Routes) -> Int {
  post.capsules.entry_list()
    .count((MapEntry { key: _, value: capsule }) => awaits(capsule, leg, routes))
}

pub spec fn since(capsule: Capsule) -> Int {
  if capsule.place is :waiting(_, time) { time } else { 0 }
}

pub spec fn waits_for(capsule: Capsule, blower: Cell, routes: Routes) -> Bool {
  capsule.place is :waiting(cell, _)
    and routes.next_leg(cell, capsule.letter.to) is some(at)
    and routes.legs[at].path.blower() == blower
}

pub spec fn has_mail(post: Post, blower: Cell, routes: Routes) -> Bool {
  any _, capsule in post.capsules { waits_for(capsule, blower, routes) }
}

// The volley is as full as it can be, and on the leg that the most capsules await. But if one of
// its blower's capsules is overdue, it's on the leg of the one that has waited longest.
pub spec fn is_fair(running: Volley, post: Post, routes: Routes) -> Bool {
  running.size == min(crowd(post, running.leg, routes), 12) and is_next(running.leg, post, routes)
}

pub spec fn is_next(leg: Leg, post: Post, routes: Routes) -> Bool {
  opaque

  blower = leg.path.blower()
  if any _, capsule in post.capsules {
    waits_for(capsule, blower, routes) and capsule.is_overdue(post.air.now)
  } {
    any _, first in post.capsules {
      awaits(first, leg, routes) and every _, other in post.capsules {
        not waits_for(other, blower, routes) or since(first) <= since(other)
      }
    }
  } else {
    every other in routes.legs {
      other.path.blower() != blower or crowd(post, other, routes) <= crowd(post, leg, routes)
    }
  }
}

// The seat goes to a capsule that awaited the leg, for as long as any that's left behind.
pub spec fn is_filled_in_turn(
  seat: Int,
  leg: Leg,
  before: Post,
  after: Post,
  routes: Routes,
) -> Bool {
  any number, rider in before.capsules {
    awaits(rider, leg, routes)
      and after.capsules.get(number)?.place is some(:riding(blower, taken))
      and blower == leg.path.blower()
      and taken == seat
      and every _, left in after.capsules {
        not awaits(left, leg, routes) or since(rider) <= since(left)
      }
  }
}

// A blower that's free and idle, and has mail, has started a fair volley. Any other is as it was.
pub spec fn has_had_its_turn(
  blower: Cell,
  is_free: Bool,
  before: Post,
  after: Post,
  routes: Routes,
) -> Bool {
  if is_free and not before.air.volleys.has(blower) and has_mail(before, blower, routes) {
    after.air.volleys.get(blower) is some(running) and is_fair(running, before, routes)
  } else {
    after.air.volleys.get(blower) == before.air.volleys.get(blower)
  }
}

// The capsules that wait for this blower are the same in both, and have waited just as long.
pub spec fn has_same_mail(a: Post, b: Post, blower: Cell, routes: Routes) -> Bool {
  a.air.now == b.air.now
    and a.capsules.keys() == b.capsules.keys()
    and every number, capsule in a.capsules {
      b.capsules.get(number) is some(other)
        and (capsule == other
          or not (waits_for(capsule, blower, routes) or waits_for(other, blower, routes)))
    }
}

// What's fair for one blower doesn't depend on the others' capsules.
pub proof fn only_its_own_mail_counts(a: Post, b: Post, blower: Cell, routes: Routes) {
  require has_same_mail(a, b, blower, routes)
  claim has_mail(a, blower, routes) == has_mail(b, blower, routes)
  claim every running: Volley {
    if running.leg.path.blower() == blower and is_fair(running, b, routes) {
      is_fair(running, a, routes)
    }
  }

  prove every number, capsule in b.capsules {
    a.capsules.get(number) == capsule or not waits_for(capsule, blower, routes)
  }

  prove every leg: Leg {
    if leg.path.blower() == blower { crowd(a, leg, routes) == crowd(b, leg, routes) }
  } by {
    same_crowd(a, b, leg, routes, a.capsules.size)
  }
}

proof fn same_crowd(a: Post, b: Post, leg: Leg, routes: Routes, size: Int) {
  require has_same_mail(a, b, leg.path.blower(), routes) and 0 <= size <= a.capsules.size
  claim a.capsules.entry_list()[..size]
      .count((MapEntry { key: _, value: capsule }) => awaits(capsule, leg, routes))
    == b.capsules.entry_list()[..size]
      .count((MapEntry { key: _, value: capsule }) => awaits(capsule, leg, routes))

  if size > 0 {
    same_crowd(a, b, leg, routes, size - 1)
    prove a.capsules.entry_list()[size - 1].key == b.capsules.entry_list()[size - 1].key
    prove awaits(a.capsules.entry_list()[size - 1].value, leg, routes)
      == awaits(b.capsules.entry_list()[size - 1].value, leg, routes)
  }
}
