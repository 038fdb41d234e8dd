import random
import ./running { run, run_until_built, run_with_engineer }
import ./sample

test "left to the engineer, the whole city is served, and the mail doesn't pile up" {
  set_time_limit(120s)
  var town = Town(1)
  expect run_with_engineer(edit town, 15 * 60)[0].1 == "The engineer has laid a tube to Cathedral."
  expect town.offices.size == 26 and town.post.network.layout.blowers().size == 7
  for office in town.offices[1..] {
    expect town.routes.next_leg(Office.northgate.cell(), office.cell()) is not none
  }

  expect town.post.capsules.size < 400
  expect town.post.capsules.all(
    (_, capsule) => town.now() - capsule.letter.posted_at < 240 * ticks.per_second
  )
}

test "a town that's left alone gets the same jobs at the same times, and ends up the same" {
  set_time_limit(120s)
  var town = Town.under_way()
  jobs = run_with_engineer(edit town, 600)
  expect jobs[..4] == [
    (40, "The engineer has laid a tube to Cathedral."),
    (70, "The engineer has laid a tube to Tanneries."),
    (75, "The engineer has split Rose's territory."),
    (95, "The engineer has laid a tube to Arsenal."),
  ]

  expect jobs.first_where(((_, summary)) => summary.contains("joined"))
    == (265, "The engineer has joined Jade to Cobalt.")
  expect jobs[21..] == [(440, "The engineer has laid a tube to Law Courts.")]

  layout = town.post.network.layout
  expect town.offices.size == 26 and layout.blowers().size == 7
  expect layout.sites.count((_, site) => site.piece == :transfer_box) == 11
  expect layout.sites.count((_, site) => site.under is not none) == 1
  expect (town.post.delivered, town.post.posted) == (2364, 2630)
}

test "with no tubes and no mail, the engineer waits 40 seconds, and then does a job every five" {
  var town = Town(1)
  for office in copy town.offices {
    town.order(:dig(town.planned().layout.links(office.cell())[0]))
  }

  var early = copy town
  expect run_with_engineer(edit early, 39) == [] and early.post.posted == 0
  expect run_with_engineer(edit town, 50) == [
    (40, "The engineer has laid a tube to Northgate."),
    (45, "The engineer has laid a tube to Observatory."),
    (50, "The engineer has laid a tube to Old Mint."),
  ]
}

test "after half an hour with the engineer, all offices are joined, and letters take a minute at most" {
  set_time_limit(5m)
  var town = Town.under_way(), journeys = List<Int>()
  run_with_engineer(edit town, 10 * 60)
  for _ in 0..20 * 60 * ticks.per_second {
    for news in town.tick() {
      if news is :delivered(_, letter) { journeys.push(town.now() - letter.posted_at) }
    }

    visit(edit town)
  }

  offices = town.offices.map(office => office.cell())
  expect offices.size == 26 and offices.all(from => offices.all(to => leads(town, from, to)))
  expect town.planned().layout.sites.any((_, site) => site.under is not none)
  expect journeys.size > 5000 and journeys.sum() <= journeys.size * 60 * ticks.per_second
}

test "a territory that only crosses the others is joined to them" {
  var town = Town(1, sample.city_after(sample.crossing_orders))
  run_with_engineer(edit town, 10)
  expect town.has_route(Office.old_mint.cell(), Office.northgate.cell())
  expect town.planned().layout.is_crossing(sample.crossing)
}

test "a territory that has been cut off is joined to the others again" {
  var town = Town(1)
  for box in [hex.at(17, 6), hex.at(7, 10)] { town.order(:dig(box)) }
  expect town.routes.next_leg(Office.opera.cell(), Office.gazette.cell()) is none
  run_with_engineer(edit town, 5)
  expect town.routes.next_leg(Office.opera.cell(), Office.gazette.cell()) is not none
}

test "an office whose tube comes from a lone blower beside it isn't left as an island" {
  var town = Town(1)
  for order in [Order.split(hex.at(31, 2)), :dig(hex.at(28, 7))] { town.order(order) }
  run_with_engineer(edit town, 60)
  expect town.post.network.livery(Office.gazette.cell()) == :lime
  expect town.routes.next_leg(Office.opera.cell(), Office.gazette.cell()) is not none
}

test "an office that tubes have fenced into a corner gets its tube from the fence" {
  var town = Town(1)
  post = hex.at(4, 3)
  town.order(:dig(hex.at(4, 4)))
  for end in [hex.at(5, 6), hex.at(5, 0), hex.at(0, 3)] { town.order(:lay(post, end)) }
  run_with_engineer(edit town, 60)
  expect town.routes.next_leg(Office.opera.cell(), Office.northgate.cell()) is not none
}

test "the Opera gets a tube within a minute, though its letters are stranded in a blower" {
  set_time_limit(5m)
  var town = Town.under_way()
  (opera, northgate, pearl) = (Office.opera.cell(), Office.northgate.cell(), hex.at(13, 11))
  run_with_engineer(edit town, 480)
  town.order(:dig(hex.at(14, 9)))
  _ = town.send_mailbag(opera)
  run(edit town, 60)
  for order in [Order.split(pearl), :lay(pearl, opera), :lay(pearl, hex.at(15, 5))] {
    town.order(order)
  }

  for _ in 0..each(4, 5, 6) * ticks.per_second / 2 { town.tick() }
  for tube in [hex.at(14, 11), hex.at(14, 12)] { town.order(:dig(tube)) }
  expect town.planned().livery(pearl) == :pearl and town.planned().layout.lacks_tube(opera)

  run_with_engineer(edit town, 60)
  expect not town.post.network.layout.lacks_tube(opera)
  number = town.send(opera, northgate) else panic("the letter was refused")
  run_with_engineer(edit town, 240)
  expect not town.post.capsules.has(number)
}

test "the engineer only orders what can be built, whatever the user has done" {
  set_time_limit(120s)
  var town = Town(1), rng = random.new(each(1, 2, 3))
  for _ in 0..60 {
    for _ in 0..3 {
      _ = town.order(sample.any_order(town.planned(), edit rng)) catch _ {}
    }

    expect run_with_engineer(edit town, 5) succeeds
  }
}

// Random orders, and then blowers close to some offices, whose own tubes are dug up.
fn meddled_with(edit rng: random.Rng) -> Town {
  var town = Town(1)
  for _ in 0..40 {
    _ = town.order(sample.any_order(town.planned(), edit rng)) catch _ {}
  }

  for _ in 0..3 {
    office = town.offices[rng.below(town.offices.size)].cell()
    spots = hex.neighbors(office).flat_map(hex.neighbors)
    _ = town.order(:split(spots[rng.below(spots.size)])) catch _ {}
    if town.planned().layout.links(office).first() is some(tube) { town.order(:dig(tube)) }
  }

  town
}

test "whatever the user has done, the engineer only rests once no tube would reach more offices" {
  set_time_limit(120s)
  var rng = random.new(each(0..24))
  var town = meddled_with(edit rng)
  for office in copy town.offices {
    _ = town.send(office.cell(), (if office == :opera { Office.gazette } else { :opera }).cell())
  }

  run(edit town, 16)
  while do_job(edit town) is not none { run_until_built(edit town) }

  network = town.post.network
  offices = town.offices.map(office => office.cell())
  served = offices.filter(office => not network.layout.lacks_tube(office))
  for office in offices {
    expect served.has(office) or sample.outcome(network, :connect(office)) is none
  }

  for office in served {
    expect served.all(to => leads(town, office, to)) or not has_a_way_out(town, office)
  }
}

fn leads(town: Town, from: Cell, office: Cell) -> Bool {
  from == office or town.routes.next_leg(from, office) is not none
}

// Tries every tube between the territories that reach this office and those that don't.
fn has_a_way_out(town: Town, office: Cell) -> Bool {
  network = town.post.network
  cells = network.feeds.keys().map(spot => spot.cell) + network.layout.blowers()
  inside = cells.filter(cell => network.owner(cell) is some(blower) and leads(town, blower, office))
  outside = cells.filter(cell => not inside.has(cell))
  outside.any(from => inside.any(to => sample.outcome(network, :lay(from, to)) is not none))
}

// With no tube at any office, nobody has anyone to write to, so no new letter calls the engineer.
type Cut = some_offices | all_with_mail_under_way | all_before_any_mail

fn Cut.town(self, edit rng: random.Rng) -> Town {
  var town = meddled_with(edit rng)
  if self != :all_before_any_mail {
    for _ in 0..rng.below(40 * ticks.per_second) { town.tick() }
  }

  for office in copy town.offices {
    tube = town.planned().layout.links(office.cell()).first() else continue
    if self != :some_offices or rng.chance(0.3) { town.order(:dig(tube)) }
  }

  town
}

fn without_tubes(network: Network) -> List<Cell> {
  network.layout.sites.keys().filter(cell => network.layout.lacks_tube(cell))
}

test "wherever its letters are, no office waits for a tube while the engineer does something else" {
  set_time_limit(5m)
  var rng = random.new(each(0..4))
  var town = each(Cut.all).town(edit rng)
  var since = Map<Cell, Int>(), opened_at = Map<Cell, Int>()
  for _ in 0..180 * ticks.per_second {
    for news in town.tick() {
      if news is :opened(office) { opened_at[office.cell()] = town.now() }
    }

    if town.now() % ticks_between_visits != 0 or town.plan is not none { continue }
    before = copy town.post.network
    since = Map.of(without_tubes(before), office => (office, since.get(office) else town.now()))
    do_job(edit town)
    served = without_tubes(before).filter(office => not town.planned().layout.lacks_tube(office))
    overdue = since.filter((_, tick) => town.now() - tick >= 50 * ticks.per_second).keys()
    expect served.size == 1
      or not overdue.any(office => sample.outcome(before, :connect(office)) is not none)

    // A new office is left for the user at first.
    expect opened_at.all(
      (office, tick) => not served.has(office) or town.now() - tick >= 15 * ticks.per_second
    )
  }

  expect city.Office.all[..12].all(office => {
    not town.planned().layout.lacks_tube(office.cell())
      or sample.outcome(town.planned(), :connect(office.cell())) is none
  })
}

test "after a blower and a tube near an empty square, all 26 offices still open and are joined" {
  set_time_limit(5m)
  var town = Town.under_way()
  (blower, end) = each(
    (hex.at(2, 16), hex.at(2, 22)),
    (hex.at(19, 25), hex.at(25, 27)),
    (hex.at(19, 5), hex.at(9, 2)),
    (hex.at(18, 5), hex.at(13, 4)),
  )
  for order in [Order.split(blower), :lay(blower, end)] { town.order(order) }
  run_with_engineer(edit town, 20 * 60)
  expect town.offices.size == 26
  offices = town.offices.map(office => office.cell())
  expect offices.all(from => offices.all(to => leads(town, from, to)))
}

fn empty_squares(network: Network) -> List<Cell> {
  Office.all.map(office => office.cell()).filter(cell => network.layout.piece(cell) != :office)
}

fn near_a_square(network: Network, edit rng: random.Rng) -> Cell {
  squares = empty_squares(network)
  var cell: Cell = squares[rng.below(squares.size)]
  for _ in 0..rng.below(5) {
    around = hex.neighbors(cell)
    cell = around[rng.below(around.size)]
  }

  cell
}

// Some of the later offices are open, and the user has built on and around the others' squares.
fn crowded_squares(edit rng: random.Rng) -> Town {
  var layout = city.first_network().layout
  for office in Office.all[city.first_offices..25] {
    if rng.chance(0.5) { layout.put(office.cell(), :office) }
  }

  var town = Town(1, Network(layout))
  for _ in 0..3 {
    blower = near_a_square(town.planned(), edit rng)
    _ = town.order(:split(blower)) catch _ {}
    for _ in 0..rng.below(3) {
      _ = town.order(:lay(blower, near_a_square(town.planned(), edit rng))) catch _ {}
    }
  }

  town
}

// Whether an office would find its square no worse, even after the user had dug up what's theirs. A
// blower's only tube goes with it, or is left as a dead end.
fn spares_squares(before: Network, after: Network) -> Bool {
  empty_squares(before).all(square => {
    (was, now) = (before.layout.sites.get(square), after.layout.sites.get(square))
    (now == was or (was?.links.size == 0 and now?.links.size == 1))
      and hex.neighbors(square)
        .all(cell => after.layout.is_building(cell) == before.layout.is_building(cell))
  })
}

test "however the user crowds the empty squares, the engineer adds nothing that's in an office's way" {
  set_time_limit(5m)
  var rng = random.new(each(0..120))
  var town = crowded_squares(edit rng)
  for _ in 0..24 {
    before = copy town.planned()
    do_job(edit town)
    expect spares_squares(before, town.planned())
    for _ in 0..ticks_between_visits { town.tick() }
  }
}
