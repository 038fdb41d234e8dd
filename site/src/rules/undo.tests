// Undo, in the rules alone. ../undo.tests works it on the page.
import random
import ./city { Office }
import ./engineer
import ./hex { Cell }
import ./inspection
import ./layout { Layout, Livery, Site }
import ./network { Network }
import ./running { run, run_until_built }
import ./sample
import ./ticks
import ./town { Town }
import ./works { Order }

const northgate_tube = hex.at(4, 4)
const old_mint_tube = hex.at(3, 6)

fn liveries(network: Network) -> List<Livery?> {
  network.layout.blowers().map(blower => network.livery(blower))
}

// How many cells each path from a blower to a stop has.
fn lengths(town: Town, blower: Cell, stop: Cell) -> List<Int> {
  town.post.network.paths
    .filter(way => way.blower() == blower and way.stop() == stop)
    .map(way => Int(way.cells.size))
}

test "a dig is taken back once, and there's no redo" {
  var town = Town.under_way()
  expect not town.can_undo() and not town.undo()
  town.order(:dig(northgate_tube))
  expect town.planned().layout.lacks_tube(Office.northgate.cell()) and town.undo()
  expect lengths(town, city.first_blowers[0], Office.northgate.cell()) == [9]
  expect not town.can_undo() and not town.undo()
  expect town.plan is none and town.post.network == city.first_network()
}

test "only the last order goes, and neither a refusal nor a letter is a step" {
  var town = Town.under_way()
  for cell in [hex.at(12, 14), hex.at(17, 12)] { town.order(:split(cell)) }
  expect town.order(:split(hex.at(10, 6))) fails :no_room_for_blower
  expect town.send(Office.northgate.cell(), Office.opera.cell()) is not none
  capsules = copy town.post.capsules
  expect town.undo() and town.post.capsules == capsules
  expect liveries(town.post.network) == [:jade, :cobalt, :rose, :lime]
  town.order(:split(hex.at(30, 18)))
  expect town.post.network.livery(hex.at(30, 18)) == :violet
}

test "an order that waits is called off, and the one before it stands" {
  var town = Town.under_way()
  town.order(:dig(old_mint_tube))
  town.order(:split(hex.at(12, 14)))
  expect town.undo() and town.post.network == city.first_network()
  expect town.plan == sample.city_after([:dig(old_mint_tube)])
  run(edit town, 5)
  expect town.post.network == sample.city_after([:dig(old_mint_tube)])
}

test "once the only order that waits is called off, the town runs as if it had never been given" {
  var town = Town.under_way(), twin = Town.under_way()
  town.order(:dig(old_mint_tube))
  expect town.plan is not none and town.undo() and town.plan is none
  run(edit town, 5)
  run(edit twin, 5)
  expect town.post == twin.post
}

test "an undo waits for the volley in a tube that it takes out" {
  var town = Town(1, sample.city_after([:dig(northgate_tube)]))
  northgate = Office.northgate.cell()
  town.order(:connect(northgate))
  _ = town.send(northgate, Office.opera.cell())
  town.tick()
  running = copy town.post.air.volleys[city.first_blowers[0]]
  expect town.undo() and town.planned().layout.lacks_tube(northgate)
  while not town.post.network.layout.lacks_tube(northgate) { town.tick() }
  expect town.now() == running.ends_at() and not town.can_undo()
}

test "either tube of a crossing comes back at its own level" {
  var town = Town.under_way()
  (jade, rose, box) = (city.first_blowers[0], city.first_blowers[2], hex.at(7, 10))
  for order in sample.crossing_orders {
    town.order(order)
    run_until_built(edit town)
  }

  for cell in [sample.lime, sample.crossing] {
    town.order(:dig(cell))
    expect not town.planned().layout.is_crossing(sample.crossing) and town.undo()
    expect lengths(town, sample.lime, Office.old_mint.cell()) == [11]
    expect lengths(town, jade, box) == [5] and lengths(town, rose, box) == [17]
    network = town.post.network
    expect network.livery(sample.lime) == :lime
    expect network.owner(sample.crossing) == jade
    expect network.owner(sample.crossing, level: :lower) == sample.lime
    expect network == sample.city_after(sample.crossing_orders)
  }
}

test "a box comes back empty, and its capsules set out again from their senders" {
  var town = Town.under_way()
  box = hex.at(17, 6)
  run(edit town, 7)
  before = copy town.post
  in_box = before.capsules.filter((_, capsule) => capsule.place is :waiting(at, _) and at == box)
  expect in_box.size == 6
  town.order(:dig(box))
  expect town.undo() and town.post.network == city.first_network()
  expect (town.post.posted, town.post.delivered) == (before.posted, before.delivered)
  for number, was in before.capsules {
    expect town.post.capsules[number].place == match was.place {
      :waiting(_, since) if in_box.has(number) => :waiting(was.letter.from, since)
      else => was.place
    }
  }

  run(edit town, 120)
  expect in_box.all((number, _) => not town.post.capsules.has(number))
}

test "the engineer's work is no step, and goes with the order before it" {
  var town = Town.under_way()
  town.order(:split(hex.at(12, 14)), builder: :engineer)
  expect not town.can_undo()
  town.order(:dig(northgate_tube))
  town.order(:split(hex.at(17, 12)), builder: :engineer)
  expect town.undo() and town.planned() == sample.city_after([:split(hex.at(12, 14))])
}

test "the offer lasts just 60 seconds from the user's last order, whatever else is ordered" {
  var town = Town.under_way()
  town.order(:dig(old_mint_tube))
  run(edit town, 10)
  town.order(:dig(northgate_tube))
  run(edit town, 30)
  town.order(:split(hex.at(12, 14)), builder: :engineer)
  expect town.order(:split(hex.at(10, 6))) fails :no_room_for_blower
  for _ in 0..30 * ticks.per_second - 1 { town.tick() }
  expect town.can_undo()
  town.tick()
  expect not town.can_undo() and not town.undo()
}

const cathedral = Office.cathedral.cell()
const tube_to_cathedral = Order.lay(hex.at(26, 10), cathedral)

test "an office that has opened since the order stays, and so do its letters" {
  var town = Town(1)
  town.order(tube_to_cathedral)
  run(edit town, 30)
  number = town.send(Office.opera.cell(), cathedral) else panic("the letter was refused")
  expect town.has_route(Office.opera.cell(), cathedral) and town.undo()
  run(edit town, 5)
  expect town.plan is none and town.post.capsules.has(number)
  expect town.offices.last() == :cathedral and town.post.network.layout.lacks_tube(cathedral)
}

test "a tube that ended on an empty square comes back to the office that has opened there" {
  var town = Town(1)
  town.order(tube_to_cathedral)
  town.order(:dig(cathedral))
  run(edit town, 30)
  expect town.post.network.layout.lacks_tube(cathedral) and town.undo()
  expect town.has_route(Office.opera.cell(), cathedral)
}

// What each of these builds keeps the Cathedral from opening, until its cell is dug up.
const obstacles: List<(List<Order>, Cell)> = [
  ([:split(cathedral)], cathedral),
  ([:split(hex.at(29, 14))], hex.at(29, 14)),
  ([tube_to_cathedral, :lay(cathedral, hex.at(28, 18))], cathedral),
]

test "an office is passed by while Undo would build on its square or next to it" {
  for (orders, obstacle) in obstacles {
    var town = Town(1, sample.city_after(orders))
    town.order(:dig(obstacle))
    run(edit town, 30)
    expect town.offices[12..] == [:tanneries] and town.undo()
    var expected = sample.city_after(orders).layout
    expected.put(Office.tanneries.cell(), :office)
    expect town.planned().layout == expected
  }
}

test "the office that was passed by opens once the offer has run out" {
  for (orders, obstacle) in obstacles {
    var town = Town(1, sample.city_after(orders))
    town.order(:dig(obstacle))
    run(edit town, 60)
    expect town.offices[12..] == [:cathedral, :tanneries]
  }
}

// The cases that the random runs have to meet to mean much.
type Case =
  | nothing_to_undo
  | ran_out
  | called_off
  | has_to_wait
  | engineer_built
  | office_opened
  | square_was_freed
  | crossing_comes_back

// What a user who watched would remember of their last order.
data Memory { before: Layout, tick: Int, has_engineer_built: Bool = false }

// Half of these are at the next office's square, where an undo and an opening could clash.
fn any_order(network: Network, edit rng: random.Rng) -> Order {
  next = Office.all.first_where(office => network.layout.piece(office.cell()) != :office)
  square = next?.cell() else return sample.any_order_or_merge(network, edit rng)
  spots = hex.neighbors(square) + [square]
  if rng.chance(0.5) { return sample.any_order_or_merge(network, edit rng) }
  if spots.first_where(spot => network.layout.sites.has(spot)) is some(spot) { return :dig(spot) }
  if rng.chance(0.5) { :split(spots[rng.below(spots.size)]) } else { :connect(square) }
}

fn check_an_undo(edit town: Town, last: Memory?, edit met: Set<Case>) {
  (planned, had_plan) = (copy town.planned().layout, town.plan is not none)
  is_in_time = last is some(memory) and town.now() - memory.tick < 3600
  expect town.undo() == is_in_time
  memory = last else return met.add(:nothing_to_undo)
  if not is_in_time { return met.add(:ran_out) }

  // Each office takes the place of nothing, or of a dead end.
  var expected = copy memory.before.sites
  for cell, site in planned.sites {
    if site.piece != :office or memory.before.piece(cell) == :office { continue }
    was = expected.get(cell) else Site { piece: :tube }
    expect was.piece == :tube and was.links.size <= 1
    expected[cell] = Site { ..was, piece: :office }
    met.add(:office_opened)
  }

  restored = town.planned().layout
  expect restored.sites == expected and inspection.inspect(restored) == town.planned()
  if had_plan and town.plan is none { met.add(:called_off) }
  if not had_plan and town.plan is not none { met.add(:has_to_wait) }
  if memory.has_engineer_built { met.add(:engineer_built) }
  if restored.sites.any((cell, site) => site.under is not none and not planned.is_crossing(cell)) {
    met.add(:crossing_comes_back)
  }

  if memory.tick / 1800 < town.now() / 1800 and Office.all.any(office => {
    restored.is_beside_building(office.cell()) and not planned.is_beside_building(office.cell())
  }) {
    met.add(:square_was_freed)
  }
}

test "among random orders, openings and the engineer's work, each undo gives back what was there" {
  set_time_limit(120s)
  var met = Set<Case>()
  for seed in 1..=12 {
    var town = Town.under_way(), rng = random.new(seed), last: Memory? = none
    for _ in 0..30 {
      for _ in 0..rng.below(4) {
        before = copy town.planned().layout
        town.order(any_order(town.planned(), edit rng)) catch _ { continue }
        last = Memory { before, tick: town.now() }
      }

      for _ in 0..[0, 0, 0, 1, 1, 3, 6, 20, 61][rng.below(9)] * ticks.per_second {
        town.tick()
        if engineer.visit(edit town) is not none and edit last is some(memory) {
          memory.has_engineer_built = true
        }
      }

      if rng.chance(0.6) { check_an_undo(edit town, last.take(), edit met) }
    }

    // No undo is left waiting for good.
    run(edit town, 15)
    expect town.plan is none
  }

  expect Case.all.filter(case => not met.has(case)) == []
}
