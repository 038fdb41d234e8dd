// Gathers the waiting capsules into queues, and has each idle blower serve one of them.
import ./controller { Backlog }
import ./hex { Cell }
import ./path { Leg }
import ./post { Post }
import ./routes { Routes }
import ./volley

// `numbers` are the capsules that want this leg next, beginning with the one that has waited
// longest.
pub data Queue { leg: Leg, numbers: List<Int>, waited: Int }

pub fn Queue.backlog(self) -> Backlog { Backlog { size: @numbers.size, waited: @waited } }

// A queue for each of the blower's legs that a capsule is waiting for.
pub fn queues(post: Post, routes: Routes, blower: Cell) -> List<Queue> {
  var waits = Map<Size, List<(Int, Int)>>()
  for number, capsule in post.capsules {
    :waiting(cell, since) = capsule.place else continue
    leg = routes.next_leg(cell, capsule.letter.to) else continue
    if routes.legs[leg].path.blower() == blower {
      waits.get_or_insert(leg, []).push((since, number))
    }
  }

  waits.map((leg, arrivals) => {
    in_turn = arrivals.sorted()
    Queue {
      leg: routes.legs[leg],
      numbers: in_turn.map(((_, number)) => number),
      waited: post.air.now - in_turn[0].0,
    }
  })
}

// Blows the head of the queue that the controller chooses, and returns that queue's backlog. It
// does nothing if the blower is already running.
pub fn serve(edit post: Post, routes: Routes, blower: Cell) -> ignorable Backlog? {
  if post.air.volleys.has(blower) { return none }
  waiting = queues(post, routes, blower)
  chosen = waiting[try controller.choose(waiting.map(queue => queue.backlog()))]
  post.blow(chosen.leg, chosen.numbers[..min(chosen.numbers.size, volley.most_seats)])
  chosen.backlog()
}
