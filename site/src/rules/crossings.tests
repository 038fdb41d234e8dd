// Tubes that cross stay separate, at the crossing in sample.tests and in random tangles.
import random { Rng }
import ./city { Office }
import ./hex { Cell }
import ./layout { Layout, Piece, Uncrossed }
import ./network { Network }
import ./path
import ./running { run_until_built }
import ./sample { crossing, crossing_orders, joining_order, lime, merging_orders, outcome }
import ./ticks
import ./town { Town }
import ./volley { Volley }
import ./works { Order }

const jade = city.first_blowers[0]
const mint = Office.old_mint.cell()
const northgate = Office.northgate.cell()

fn build(edit town: Town, orders: [Order]) {
  for order in orders {
    town.order(order)
    run_until_built(edit town)
  }
}

fn town_after(orders: [Order]) -> Town {
  var town = Town.under_way()
  build(edit town, orders)
  town
}

fn volley_in_crossing(town: Town, blower: Cell) -> Volley? {
  running = try town.post.air.volleys.get(blower)
  if running.leg.path.cells.has(crossing) { running } else { none }
}

fn await_volley_in_crossing(edit town: Town, blower: Cell) -> Volley {
  loop {
    if volley_in_crossing(town, blower) is some(running) { return running }
    town.tick()
  }
}

test "a letter can't change tubes at a crossing, but goes round by Lime, Rose and Jade" {
  var town = town_after(crossing_orders), carriers = Set<Cell>()
  number = town.send(mint, northgate) else panic("it was refused")
  expect not town.has_route(mint, northgate)

  build(edit town, [joining_order])
  for _ in 0..5 * 60 * ticks.per_second {
    capsule = town.post.capsules.get(number) else break
    if capsule.place is :riding(blower, _) { carriers.add(blower) }
    town.tick()
  }

  expect not town.post.capsules.has(number)
  expect carriers.keys() == [lime, city.first_blowers[2], jade]
}

test "a tube is laid under a volley at once, and dug up at once, and the volley arrives on time" {
  var town = town_after(crossing_orders[..2])
  running = await_volley_in_crossing(edit town, jade)
  var untouched = copy town

  town.order(crossing_orders[2])
  expect town.plan is none and town.post.network.layout.is_crossing(crossing)

  var dug = copy town
  dug.order(:dig(hex.at(5, 8)))
  expect dug.plan is none and dug.post.network.layout == untouched.post.network.layout
  expect dug.order(:lay(crossing, hex.at(10, 10))) succeeds

  riders = town.post.capsules.filter((_, capsule) => capsule.place is :riding(by, _) and by == jade)
  while town.now() < running.ends_at() {
    expect town.post.air.volleys.get(jade) == running
    town.tick()
    untouched.tick()
    for number, _ in riders {
      expect town.post.capsules.get(number) == untouched.post.capsules.get(number)
    }
  }
}

test "the upper tube is dug up at once under a volley in the lower one, whose path stays whole" {
  var town = town_after(crossing_orders + [joining_order])
  while volley_in_crossing(town, lime) is none
      or town.post.air.volleys.any((_, running) => running.leg.path.stop() == hex.at(7, 10)) {
    town.tick()
  }

  running = copy town.post.air.volleys[lime]
  town.order(:dig(crossing))
  expect town.plan is none and town.post.air.volleys[lime] == running
  expect town.post.network.paths.has(running.leg.path) and running.leg.path.cells.size == 11
}

test "while a dig of one tube waits for its own volley, the other tube's blower isn't held" {
  (dug, cell, other, office) =
    each((jade, crossing, lime, mint), (lime, hex.at(5, 8), jade, northgate))
  var town = Town(1, sample.city_after(crossing_orders + [joining_order]))
  while volley_in_crossing(town, dug)?.leaves_at != town.now() or town.post.air.volleys.has(other) {
    town.tick()
  }

  town.order(:dig(cell))
  expect town.send(office, Office.parliament.cell()) is not none
  town.tick()
  expect town.plan is not none and town.post.air.volleys.has(other)
}

test "a dig on the crossing takes Jade's branch, its box and Rose's tube, and leaves Lime's" {
  before = sample.city_after(crossing_orders)
  after = works.carry_out(before, :dig(crossing))
  gone = before.layout.sites.keys().filter(cell => not after.layout.sites.has(cell))
  to_box = before.paths.filter(way => way.stop() == hex.at(7, 10))
  fork = to_box[1].cells.find(hex.at(11, 20)) else panic("Rose's path misses the fork")
  expect Set.of(gone + [crossing]) == Set.of(to_box[0].cells[1..] + to_box[1].cells[fork + 1..])
  expect after.paths == before.paths.filter(way => not to_box.has(way))
  expect after.paths.any(way => way.cells == sample.along_row(8, 12, 2))
}

// Lets a tick pass, and returns the volley of each capsule that came out of a tube.
fn watch_arrivals(edit town: Town) -> List<Volley> {
  before = copy town.post
  town.tick()
  before.capsules.filter_map((number, capsule) => {
    :riding(blower, seat) = capsule.place else return none
    running = before.air.volleys[blower]
    if running.arrival(seat) != town.now() { return none }
    came_out_at = match town.post.capsules.get(number)?.place {
      none => capsule.letter.to
      some(:waiting(cell, _)) => cell
      some(:riding(next, _)) => town.post.air.volleys[next].leg.start()
    }

    expect came_out_at == running.leg.end()
    running
  })
}

test "both tubes of a crossing run at once, and each capsule comes out of the path that it went in by" {
  set_time_limit(120s)
  var town = town_after(crossing_orders + [joining_order]), together = 0
  var legs = Set<path.Leg>()
  for tick in 0..5 * 60 * ticks.per_second {
    if tick % 300 == 0 {
      for (one, other) in [(mint, Office.parliament.cell()), (northgate, Office.infirmary.cell())] {
        _ = town.send(one, other)
        _ = town.send(other, one)
      }
    }

    for running in watch_arrivals(edit town) {
      if running.leg.path.cells.has(crossing) { legs.add(running.leg) }
    }

    if [lime, jade].all(blower => volley_in_crossing(town, blower) is not none) { together += 1 }
  }

  expect together > 0 and legs.size == 4
}

test "after a merge, volleys of twelve go both ways along a path that passes under itself" {
  var town = Town(1, sample.city_after(crossing_orders + merging_orders)), carried = List<Volley>()
  way = town.post.network.paths.first_where(way => way.stop() == mint) else panic("it has no path")
  built = copy town.post.network.layout
  levels = List
    .filled_by(way.cells.size, at => built.spot(way.inlet(at)))
    .filter(spot => spot.cell == crossing)
    .map(spot => spot.level)
  expect way.blower() == jade and levels == [:upper, :lower]

  for _ in 0..12 {
    _ = town.send(mint, northgate)
    _ = town.send(northgate, mint)
  }

  while town.post.capsules.any((number, _) => number < 24) and town.now() < 60 * ticks.per_second {
    carried += watch_arrivals(edit town).filter(running => running.leg.path == way)
  }

  expect town.post.capsules.all((number, _) => number >= 24)
  for flow in path.Flow.all {
    expect carried.count(running => running.leg.flow == flow and running.size == 12) >= 12
  }
}

fn tangle(edit rng: Rng) -> Network {
  var network = city.first_network()
  while network.layout.sites.count((_, site) => site.under is not none) < 12 {
    network = works.carry_out(network, sample.any_order_or_merge(network, edit rng)) catch _ {
      continue
    }
  }

  network
}

test "in any tangle, the paths, routes, volleys and capsules are those of tubes that don't touch" {
  set_time_limit(120s)
  seed = each(0..8)
  var rng = random.new(seed)
  network = tangle(edit rng)
  apart = Uncrossed(network.layout)
  var town = Town(seed, network), model = Town(seed, Network(apart.layout))
  expect network.paths.map(way => way.cells)
    == model.planned().paths.map(way => apart.at_home(way.cells))
  for office in copy town.offices {
    for cell, _ in network.layout.sites {
      expect town.routes.next_leg(cell, office.cell()) == model.routes.next_leg(cell, office.cell())
    }

    expect town.send_mailbag(office.cell()) == model.send_mailbag(office.cell())
  }

  for _ in 0..40 * ticks.per_second {
    expect town.tick() == model.tick() and town.post.capsules == model.post.capsules
    expect town.post.air.volleys.map((_, running) => (running.leg.path.cells, running.leaves_at))
      == model.post.air.volleys.map(
        (_, running) => (apart.at_home(running.leg.path.cells), running.leaves_at)
      )
  }
}

// Each piece and lower tube, with its cell and the cells that it's joined to.
fn pieces(built: Layout, apart: Uncrossed) -> Set<(List<Cell>, Piece, List<Cell>)> {
  var found = Set<(List<Cell>, Piece, List<Cell>)>()
  for cell, site in built.sites {
    found.add((apart.at_home([cell]), site.piece, apart.at_home(site.links).sorted()))
    if site.under is some((one, other)) { found.add(([cell], :tube, [one, other].sorted())) }
  }

  found
}

test "in any tangle, a dig anywhere takes what it would if no tubes touched" {
  set_time_limit(5m)
  var rng = random.new(each(0..6))
  network = tangle(edit rng)
  apart = Uncrossed(network.layout)
  model = Network(apart.layout)
  for cell, _ in network.layout.sites {
    (dug, expected) = (outcome(network, :dig(cell)), outcome(model, :dig(cell)))
    expect dug.map(after => pieces(after.layout, apart))
      == expected.map(after => pieces(after.layout, apart))
    for crossed, site in (dug else continue).layout.sites {
      expect site.under is none or site.under == network.layout.sites[crossed].under
    }
  }
}

test "only a dig undoes a crossing, and a new one goes straight under a tube that was plain" {
  set_time_limit(120s)
  var rng = random.new(each(0..8)), network = city.first_network(), made = 0
  for _ in 0..120 {
    order = sample.any_order_or_merge(network, edit rng)
    next = outcome(network, order) else continue
    for cell, site in network.layout.sites {
      if site.under is not none and order is not :dig(_) { expect next.layout.sites[cell] == site }
      (before, after) = next.layout.sites.get(cell)?.under else continue
      if site.under is not none { continue }
      made += 1
      (middle, onward) = (hex.center(cell), hex.center(after) - hex.center(cell))
      sides = site.links.map(link => onward.cross(hex.center(link) - middle)).sorted()
      expect site.piece == :tube and sides is [left, right] and left < -0.5 and right > 0.5
      expect (hex.center(before) + onward - middle).length() < 0.01
      expect next.layout.links(cell) == site.links
    }

    network = next
  }

  expect made > 5
}
