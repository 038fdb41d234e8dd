// Follows a town that's being rebuilt, and works out afresh what each tick should have done. It
// shares no code with the ledger, the queues or the controller, and its figures are README.md's.
import random { Rng }
import ./city
import ./controller { Backlog }
import ./engineer
import ./hex { Cell }
import ./path { Leg }
import ./post { Capsule, Place, Post }
import ./sample
import ./ticks
import ./town { Town }
import ./works { Order }

// The cases that a run has to meet for the recount to mean much.
type Case =
  | fullest
  | overdue
  | more_than_a_volley
  | new_blower_serves
  | serves_merged_territory
  | carried_back
  | stays_in_box_through_rebuild
  | held_with_mail
  | serves_while_order_waits

// Where a capsule should be when the controllers come to choose.
fn place_before_choice(number: Int, capsule: Capsule, before: Post, town: Town) -> Place {
  was = before.capsules.get(number)
    else return :waiting(capsule.letter.from, capsule.letter.posted_at)
  (cell, since) = match was.place {
    :waiting(cell, since) => (cell, since)
    :riding(blower, seat) => {
      running = before.air.volleys[blower]
      cells = running.leg.path.cells
      if town.now() < running.leaves_at + 5 * seat + 7 * (cells.size - 1) { return was.place }
      (if running.leg.flow == :pull { cells[0] } else { cells[cells.size - 1] }, town.now())
    }
  }

  is_gone = town.post.network.layout.piece(cell) is none | some(:tube)
  :waiting(if is_gone { capsule.letter.from } else { cell }, since)
}

data Waiter { number: Int, leg: Leg, waited: Int }

fn waiters(places: Map<Int, Place>, town: Town) -> List<Waiter> {
  places.filter_map((number, place) => {
    :waiting(cell, since) = place else return none
    at = try town.routes.next_leg(cell, town.post.capsules[number].letter.to)
    Waiter { number, leg: town.routes.legs[at], waited: town.now() - since }
  })
}

fn recount_a_tick(edit town: Town, edit met: Set<Case>) {
  before = copy town.post
  delivered =
    town.tick().filter_map(news => if news is :delivered(number, _) { number } else { none })
  for number, capsule in before.capsules {
    has_arrived =
      place_before_choice(number, capsule, before, town) == :waiting(capsule.letter.to, town.now())
    expect delivered.has(number) == has_arrived and town.post.capsules.has(number) != has_arrived
  }

  var places = Map<Int, Place>()
  for number, capsule in town.post.capsules {
    places[number] = place_before_choice(number, capsule, before, town)
  }

  waiting = waiters(places, town)
  for blower in town.post.network.layout.blowers() {
    if before.air.volleys.get(blower) is some(running) and town.now() < running.ends_at() {
      expect town.post.air.volleys.get(blower) == running
      continue
    }

    own = waiting.filter(waiter => waiter.leg.path.cells[0] == blower)
    for seat, rider in recount_a_turn(blower, own, town, edit met) {
      places[rider.number] = :riding(blower, seat)
    }
  }

  for number, capsule in town.post.capsules { expect capsule.place == places[number] }
  note_rebuild(before, town.post, edit met)
}

// Checks what an idle blower did, and returns those that should have got a seat.
fn recount_a_turn(blower: Cell, own: [Waiter], town: Town, edit met: Set<Case>) -> List<Waiter> {
  paths = town.post.network.paths.filter(way => way.cells[0] == blower)
  is_held = not paths.all(way => town.planned().paths.has(way))
  expect town.post.air.volleys.has(blower) == (not is_held and not own.is_empty())
  running = town.post.air.volleys.get(blower) else {
    if not own.is_empty() { met.add(:held_with_mail) }
    return []
  }

  queue = own
    .filter(waiter => waiter.leg == running.leg)
    .sorted_by(waiter => (-waiter.waited, waiter.number))
  expect running.size == min(queue.size, 12)
  expect town.served[blower] == Backlog { size: queue.size, waited: queue[0].waited }
  if own.any(waiter => waiter.waited >= 25 * ticks.per_second) {
    expect own.all(waiter => waiter.waited <= queue[0].waited)
    met.add(:overdue)
  } else {
    expect own.all(waiter => own.count(other => other.leg == waiter.leg) <= queue.size)
    met.add(:fullest)
  }

  if queue.size > 12 { met.add(:more_than_a_volley) }
  if town.plan is not none { met.add(:serves_while_order_waits) }
  if not city.first_blowers.has(blower) { met.add(:new_blower_serves) }
  if city.first_blowers.any(first => running.leg.path.cells[1..].has(first)) {
    met.add(:serves_merged_territory)
  }

  queue[..running.size]
}

fn note_rebuild(before: Post, after: Post, edit met: Set<Case>) {
  if before.network.paths == after.network.paths { return }
  for _, capsule in before.capsules {
    :waiting(cell, _) = capsule.place else continue
    if not after.network.layout.is_building(cell) { met.add(:carried_back) }
    if after.network.layout.piece(cell) == :transfer_box { met.add(:stays_in_box_through_rebuild) }
  }
}

test "through splits, merges, digs and waiting orders, every tick agrees with a recount" {
  set_time_limit(120s)
  has_undos = each(false, true)
  var met = Set<Case>()
  for seed in 1..=8 {
    var town = Town.under_way(), rng = random.new(seed)
    for tick in 0..60 * ticks.per_second {
      if tick % 90 == 0 {
        order = sample.any_order_or_merge(town.planned(), edit rng)
        _ = town.order(order) catch _ {}
      }

      if has_undos and rng.below(300) == 0 { _ = town.undo() }
      if tick % 90 == 45 { engineer.do_job(edit town) }
      recount_a_tick(edit town, edit met)
    }
  }

  expect Case.all.filter(case => not met.has(case)) == []
}
