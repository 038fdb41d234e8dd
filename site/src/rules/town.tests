import ./path { Inlet }
import ./running { run, run_until_built }
import ./sample
import ./volley

// What someone watching a moving capsule would see. `distance` is from the blower.
data Sighting { blower: Cell, inlet: Inlet, distance: Int }

fn sightings(town: Town) -> Map<Int, Sighting> {
  var seen = Map<Int, Sighting>()
  for number, capsule in town.post.capsules {
    :riding(blower, seat) = capsule.place else continue
    running = town.post.air.volleys[blower]
    if not running.is_moving(seat, town.now()) { continue }
    distance = running.distance(seat, town.now())
    inlet = running.leg.path.inlet((distance + volley.ticks_per_cell / 2) / volley.ticks_per_cell)
    seen[number] = Sighting { blower, inlet, distance }
  }

  seen
}

// Checks one tick against the rules by where the capsules are, and not by what the volleys say.
fn watch_a_tick(edit town: Town) {
  (before, switches) = (sightings(town), copy town.post.air.switches)
  town.tick()
  var steps = Map<Cell, Int>(), taken = Set<(Cell, Int)>()
  for number, seen in sightings(town) {
    expect not taken.has((seen.blower, seen.distance))
    taken.add((seen.blower, seen.distance))
    spot = town.post.network.layout.spot(seen.inlet)
    expect town.post.network.layout.is_building(spot.cell)
      or town.post.network.feeds[spot].blower == seen.blower

    was = before.get(number) else continue
    step = seen.distance - was.distance
    expect step.abs() == 1 and steps.get_or_insert(seen.blower, step) == step
    expect town.post.air.switches.get(was.inlet) == switches.get(was.inlet)
  }
}

test "the rules hold while the network is rebuilt at random under the traffic" {
  set_time_limit(120s)
  seed = each(1, 2, 3)
  var town = Town(seed), rng = random.new(seed)
  for tick in 0..90 * ticks.per_second {
    if tick % 40 == 0 {
      _ = town.order(sample.any_order(town.planned(), edit rng)) catch _ {}
    }

    watch_a_tick(edit town)
  }

  // Once people stop writing, every capsule that has a route gets to the end of it.
  for _ in 0..120 * ticks.per_second {
    town.try_to_build()
    town.run_controllers()
    if town.post.air.volleys.is_empty() { break }
    town.post.tick()
  }

  expect town.plan is none and town.post.delivered > 0
  for _, capsule in town.post.capsules {
    expect capsule.place is :waiting(cell, _)
      and town.routes.next_leg(cell, capsule.letter.to) is none
  }
}

// The size and the longest wait of the queue for each of a blower's legs, counted afresh. Capsules
// that have just been given seats count as still waiting where they were.
fn backlogs(before: Post, town: Town, blower: Cell) -> Map<Size, Backlog> {
  var found = Map<Size, Backlog>()
  for number, capsule in town.post.capsules {
    (cell, since) = match (capsule.place, before.capsules.get(number)?.place) {
      (:waiting(cell, since), _) => (cell, since)
      (:riding(rider, _), _) if rider != blower => continue
      (_, some(:waiting(cell, since))) => (cell, since)
      (_, some(_)) => (town.post.air.volleys[blower].leg.start(), town.now())
      (_, none) => (capsule.letter.from, capsule.letter.posted_at)
    }

    leg = town.routes.next_leg(cell, capsule.letter.to) else continue
    if town.routes.legs[leg].path.blower() != blower { continue }
    edit backlog = found.get_or_insert(leg, Backlog { size: 0, waited: 0 })
    backlog = Backlog { size: backlog.size + 1, waited: max(backlog.waited, town.now() - since) }
  }

  found
}

test "through a whole day, each volley is from the fullest queue or the most overdue" {
  set_time_limit(120s)
  var town = Town(1), fullest = 0, overdue = 0
  for _ in 0..24 * day.ticks_per_hour {
    before = copy town.post
    town.tick()
    for blower in city.first_blowers {
      running = town.post.air.volleys.get(blower) else {
        expect backlogs(before, town, blower).is_empty()
        continue
      }

      if before.air.volleys.get(blower) == running { continue }
      all = backlogs(before, town, blower)
      chosen = all[town.routes.legs.find(running.leg) else panic("that leg doesn't exist")]
      expect running.size == min(chosen.size, 12)
      if all.any((_, other) => other.waited >= 25 * ticks.per_second) {
        expect all.all((_, other) => other.waited <= chosen.waited)
        overdue += 1
      } else {
        expect all.all((_, other) => other.size <= chosen.size)
        fullest += 1
      }
    }
  }

  expect fullest > 100 and overdue > 10
}

test "at first, every office can reach every other" {
  town = Town(1)
  expect town.offices.size == 12
  for from in town.offices {
    expect town.offices.all(
      to => from == to or town.routes.next_leg(from.cell(), to.cell()) is not none
    )
  }
}

test "a tube with a volley in it is dug up as soon as the volley is through" {
  var town = Town(1)
  while town.post.air.volleys.is_empty() { town.tick() }
  running = copy town.post.air.volleys.value_at(0)
  tube = running.leg.path.cells[1]
  town.order(:dig(tube))
  while town.post.network.layout.sites.has(tube) { town.tick() }
  expect town.now() == running.ends_at()
}

test "while an order waits, only the blower that would lose a path is stopped" {
  var town = Town(1)
  (jade, cobalt) = (city.first_blowers[0], city.first_blowers[1])
  _ = town.send(Office.northgate.cell(), Office.opera.cell())
  town.tick()
  expect town.post.air.volleys[jade].leg.start() == Office.northgate.cell()

  // Jade's volley keeps the first order waiting, and the second waits behind it.
  town.order(:dig(hex.at(4, 4)))
  town.order(:dig(town.post.network.layout.links(Office.exchange.cell())[0]))
  (rose, ends_at) = (city.first_blowers[2], town.post.air.volleys[jade].ends_at())
  expect town.post.air.volleys.keys() == [jade]
  _ = town.send(Office.gazette.cell(), Office.guildhall.cell())
  _ = town.send(Office.infirmary.cell(), Office.parliament.cell())
  town.tick()
  expect town.plan is not none and town.post.air.volleys.keys() == [jade, rose]

  while not town.post.air.volleys.has(cobalt) { town.tick() }
  expect town.now() == ends_at and town.plan is none
}

test "a blower and a box that a merge is to take out can't be dug up until they've gone" {
  var town = Town.under_way()
  (jade, box) = (city.first_blowers[0], hex.at(17, 6))
  town.order(:dig(jade))
  expect town.going().keys() == [jade, box]
  for cell in [jade, box] { expect town.order(:dig(cell)) fails :already_going }
  run_until_built(edit town)
  expect town.going().is_empty() and town.order(:dig(jade)) succeeds
}

test "a new office opens with no tube, and its letters wait for one" {
  var town = Town(1)
  cathedral = Office.cathedral.cell()
  run(edit town, 30)
  expect town.offices.last() == :cathedral
  number = town.send(cathedral, Office.opera.cell()) else panic("the letter was refused")
  run(edit town, 10)
  expect town.post.capsules[number].place == :waiting(cathedral, 30 * ticks.per_second)

  town.order(:connect(cathedral))
  run(edit town, 100)
  expect not town.post.capsules.has(number)
}

test "an office that's built over is passed by" {
  var town = Town(1)
  town.order(:split(Office.cathedral.cell()))
  run(edit town, 30)
  expect town.offices.last() == :tanneries and not town.offices.has(:cathedral)
}

test "an office is passed by if a tube runs through its square, or a building is next to it" {
  square = Office.cathedral.cell()
  for orders in [
    [Order.lay(hex.at(26, 10), square), :lay(square, hex.at(28, 18))].list(),
    [:split(hex.at(29, 14))],
  ] {
    var town = Town(1)
    for order in orders { town.order(order) }
    run(edit town, 30)
    expect town.offices.last() == :tanneries and not town.offices.has(:cathedral)
  }
}

test "an order that's waiting when an office opens is still carried out" {
  var town = Town(1)
  while town.now() < ticks_between_openings - 1 { town.tick() }
  running =
    town.post.air.volleys.values().max_by(running => running.ends_at()) else panic("all are idle")
  tube = running.leg.path.cells[1]
  town.order(:dig(tube))
  expect town.tick().has(:opened(:cathedral)) and town.post.network.layout.sites.has(tube)
  run(edit town, 5)
  expect town.offices.last() == :cathedral and not town.post.network.layout.sites.has(tube)
}

test "nobody writes to an office that has no tube, though it writes to others" {
  var town = Town(1)
  cathedral = Office.cathedral.cell()
  run(edit town, 30)
  expect town.send_mailbag(Office.opera.cell()) == 11 and town.send_mailbag(cathedral) == 12
  run(edit town, 25)
  expect town.post.capsules.all((_, capsule) => capsule.letter.to != cathedral)
}

test "a tube that was laid to an empty square serves the office that opens there" {
  var town = Town(1)
  town.order(:lay(hex.at(26, 10), Office.cathedral.cell()))
  run(edit town, 30)
  expect town.routes.next_leg(Office.opera.cell(), Office.cathedral.cell()) is not none
}

test "an office runs out of capsules after forty letters" {
  var town = Town(1)
  for _ in 0..41 { _ = town.send(Office.opera.cell(), Office.gazette.cell()) }
  expect town.post.posted == 40
}

test "a mailbag has a letter for each other office, and only offices take letters" {
  var town = Town(1)
  expect town.send_mailbag(Office.opera.cell()) == 11
  expect town.send_mailbag(Office.cathedral.cell()) == 0
  expect town.send(Office.opera.cell(), city.first_blowers[0]) is none
}

test "in the morning rush, letters pour in to the Exchange" {
  var town = Town(1), letters = Map<Int, Letter>()
  exchange = Office.exchange.cell()
  run(edit town, 20)
  first = town.post.posted
  for _ in 0..20 * ticks.per_second {
    town.tick()
    for number, capsule in town.post.capsules {
      if number >= first { letters[number] = capsule.letter }
    }
  }

  expect letters.count((_, letter) => letter.to == exchange) > 20
  expect letters.count((_, letter) => letter.from == exchange) < 10
}

test "the journeys that are remembered are the latest hundred" {
  var town = Town(1), journeys = List<Int>()
  while journeys.size < 150 {
    for news in town.tick() {
      if news is :delivered(_, letter) { journeys.push(town.now() - letter.posted_at) }
    }
  }

  expect town.recent_journeys == journeys[journeys.size - 100..]
}

const rose_boxes = [hex.at(7, 10), hex.at(24, 14)]

// The territories that each of the letters delivered in this time went between.
fn exchanges(edit town: Town, seconds: Int) -> Set<(layout.Livery?, layout.Livery?)> {
  var seen = Set<(layout.Livery?, layout.Livery?)>()
  for _ in 0..seconds * ticks.per_second {
    for news in town.tick() {
      :delivered(_, letter) = news else continue
      seen.add((town.post.network.livery(letter.from), town.post.network.livery(letter.to)))
    }
  }

  seen
}

test "with Rose cut off for half an hour, mail still moves, and a tube frees what was stranded" {
  set_time_limit(5m)
  var town = Town.under_way()
  for box in rose_boxes { town.order(:dig(box)) }
  run(edit town, 20 * 60)
  for _ in 0..5 {
    seen = exchanges(edit town, 2 * 60)
    expect seen.has((:rose, :rose)) and seen.has((:jade, :cobalt)) and seen.has((:cobalt, :jade))
  }

  first_twelve = Office.all[..12].map(office => office.cell())
  stranded = town.post.capsules.filter((_, capsule) => first_twelve.has(capsule.letter.from)).keys()
  expect stranded.size > 200
  town.order(:lay(hex.at(19, 20), hex.at(22, 8)))
  run(edit town, 5 * 60)
  expect stranded.filter(number => town.post.capsules.has(number)) == []
}

// All that tubes join to a cell, found without the survey or the routes.
fn joined_to(built: Layout, start: Cell) -> Set<Cell> {
  var taken = Set<(Cell, Cell)>(), frontier: List<(Cell, Cell)> = [(start, start)]
  while frontier.pop() is some((from, cell)) {
    if taken.has((from, cell)) { continue }
    taken.add((from, cell))
    onward = match built.sites[cell].under {
      some((one, other)) if from == one or from == other => [one, other].list()
      else => built.links(cell).list()
    }

    for next in onward { frontier.push((cell, next)) }
  }

  Set.of(taken.keys().map(((_, cell)) => cell))
}

// Notes which of the letters from number `first` on have no route, and counts their places.
fn count_places(town: Town, built: Layout, first: Int, edit routeless: Set<Int>) {
  for number in first..town.post.posted {
    letter = town.post.capsules[number].letter
    if not joined_to(built, letter.from).has(letter.to) { routeless.add(number) }
    own = town.post.capsules.filter((_, capsule) => capsule.letter.from == letter.from).keys()
    expect own.size <= 40 and own.count(other => routeless.has(other)) <= 20
  }
}

test "however the network is cut, and whoever writes, letters with no route get 20 places at most" {
  set_time_limit(120s)
  seed = each(0..6)
  var town = Town(seed), rng = random.new(seed), routeless = Set<Int>()
  for turn in 0..120 {
    paths = town.planned().paths
    order = if turn % 30 < 2 {
      Order.dig(paths[rng.below(paths.size)].cells[1])
    } else {
      sample.any_order(town.planned(), edit rng)
    }

    _ = town.order(order) catch _ {}
    built = copy town.post.network.layout
    before = town.post.posted
    if rng.chance(0.2) { _ = town.send_mailbag(town.any_office()) }
    for _ in 0..3 { _ = town.send(town.any_office(), town.any_office()) }
    count_places(town, built, before, edit routeless)

    // People write at the start of a tick, before any order that waits is built.
    for _ in 0..30 {
      (standing, posted) = (copy town.post.network.layout, town.post.posted)
      town.tick()
      count_places(town, standing, posted, edit routeless)
    }
  }

  expect routeless.size > 40
}

fn undelivered(town: Town, from: Cell) -> Int {
  town.post.capsules.count((_, capsule) => capsule.letter.from == from)
}

test "an office stops at twenty letters for where no tubes lead, and at forty for its neighbor" {
  var town = Town.under_way()
  for box in rose_boxes { town.order(:dig(box)) }
  run_until_built(edit town)
  mint = Office.old_mint.cell()
  while town.send(mint, Office.infirmary.cell()) is not none {}
  expect undelivered(town, mint) == 20

  // A mailbag's letters are taken for Jade's and Cobalt's seven other offices alone.
  expect town.send_mailbag(mint) == 7
  while town.send(mint, Office.northgate.cell()) is not none {}
  expect undelivered(town, mint) == 40
}

test "a route counts until its tube is really gone, and all that a dig strands stay" {
  var town = Town(1)
  (northgate, opera) = (Office.northgate.cell(), Office.opera.cell())
  _ = town.send(northgate, opera)
  town.tick()
  town.order(:dig(hex.at(4, 4)))
  while town.send(opera, northgate) is not none {}
  expect town.plan is not none and undelivered(town, opera) == 40

  run(edit town, 10)
  expect town.plan is none and undelivered(town, opera) == 40
  expect town.send(opera, Office.gazette.cell()) is none
}

test "a town can begin on another network, just as it is, and goes on with the next office" {
  var earlier = Town(1)
  run(edit earlier, 30)
  earlier.order(:connect(Office.cathedral.cell()))
  var town = Town.under_way(earlier.planned())
  expect town.post.network.layout == earlier.planned().layout
  expect town.now() == Town.under_way().now() and town.offices.last() == :cathedral
  run(edit town, 15)
  expect town.offices.last() == :tanneries
}
