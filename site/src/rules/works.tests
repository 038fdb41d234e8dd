import random { Rng }
import ./city
import ./layout { Site, Spot }
import ./routes { Routes }
import ./sample { after, box, cobalt, east, fork, island, jade, south, west }

fn stops(network: Network, blower: Cell) -> List<Cell> {
  network.paths.filter(way => way.blower() == blower).map(way => way.stop()).sorted()
}

test "a tube can be laid to an office or from it, in one go or in several" {
  bend = hex.at(10, 12)
  for orders in [
    [Order.lay(fork, island)].list(),
    [:lay(island, fork)],
    [:lay(fork, bend), :lay(bend, island)],
  ] {
    expect stops(after(orders), jade) == [west, box, south, island]
  }
}

test "a tube runs straight where nothing is in its way" {
  expect after([:lay(fork, hex.at(10, 12))]).upstream(hex.at(10, 12)).find(fork) == 8
}

test "an office is connected to the nearest tube" {
  expect after([:lay(hex.at(20, 4), hex.at(17, 12)), :connect(island)]).livery(island) == :cobalt
  expect after([:lay(fork, hex.at(11, 12)), :connect(island)]).livery(island) == :jade
}

test "a tube between two territories gets a transfer box" {
  network = after([:lay(hex.at(9, 4), hex.at(20, 4))])
  shared = stops(network, jade).filter(stop => stops(network, cobalt).has(stop))
  expect shared.size == 2 and shared.all(stop => network.layout.piece(stop) == :transfer_box)
}

expect after([:lay(fork, hex.at(9, 4))]) fails Refusal.would_loop
expect after([:lay(fork, fork)]) fails Refusal.would_loop
expect after([:lay(fork, box)]) fails Refusal.would_loop
expect after([:lay(fork, east)]) fails Refusal.office_taken
expect after([:lay(island, east)]) fails Refusal.no_air

test "a split gives the far side of a new transfer box to a new blower" {
  network = after([:split(fork)])
  halfway = hex.at(9, 4)
  expect stops(network, fork) == [west, halfway, south] and stops(network, jade) == [halfway, box]
  expect network.livery(west) == :rose
}

test "digging up a blower undoes its split" {
  expect after([:split(fork), :dig(fork)]).layout == sample.two_territories()
}

test "a blower whose only transfer box is a three-way one can't be merged" {
  third = hex.at(15, 9)
  network = after([:split(third), :lay(third, island), :lay(third, box)])
  expect stops(network, third) == [box, island]
  expect carry_out(network, :dig(third)) fails Refusal.no_box_to_merge_by
}

test "digging up a tube takes its whole branch, back to the fork" {
  network = after([:dig(hex.at(5, 6))])
  expect stops(network, jade) == [west, box]
    and network.branches(Spot { cell: fork }) == [hex.at(5, 4)]
}

test "digging leaves a half-laid tube alone" {
  end = hex.at(10, 12)
  expect after([:lay(fork, end), :dig(hex.at(20, 4))]).owner(end) == jade
}

test "a transfer box goes when only one tube is left to it" {
  network = after([:dig(hex.at(13, 4))])
  expect network.layout.piece(box) is none
    and network.branches(Spot { cell: cobalt }) == [hex.at(19, 4)]
}

expect after([:split(hex.at(11, 4))]) fails Refusal.no_room_for_blower
expect after([:split(hex.at(10, 4))]) fails Refusal.no_room_for_box
expect after(List.filled_by(7, k => Order.split(hex.at(3 * k, 20)))) fails Refusal.no_blower_left
expect after([:dig(west)]) fails Refusal.nothing_to_dig

test "whatever is ordered, each tube has one blower and the offices stay" {
  var network = after([]), rng = random.new(each(0..12))
  for _ in 0..60 {
    network = carry_out(network, sample.any_order(network, edit rng)) catch _ { continue }
    for office in [west, east, south, island] { expect network.layout.piece(office) == :office }
    for cell, site in network.layout.sites {
      expect site.links_of_both_levels().all(
        link => hex.neighbors(cell).has(link)
          and network.layout.sites[link].links_of_both_levels().count(back => back == cell) == 1
      )
      expect network.feeds.has(Spot { cell, level: :lower }) == (site.under is not none)
      match site.piece {
        :tube => expect network.feeds.has(Spot { cell })
        :office => expect site.links.size <= 1
        :transfer_box => expect site.links.size >= 2
        :blower(_) => expect network.blowers_at(cell).all(blower => blower == cell)
      }
    }
  }
}

fn served_offices(network: Network) -> List<Cell> {
  network.paths
    .map(way => way.stop())
    .filter(stop => network.layout.piece(stop) == :office)
    .sorted()
}

// The two have a transfer box to themselves.
fn has_neighbor(network: Network, blower: Cell) -> Bool {
  network.paths.any(way => {
    sharers = network.paths.filter(other => other.stop() == way.stop()).map(other => other.blower())
    sharers.size == 2 and sharers.count(sharer => sharer == blower) == 1
  })
}

test "laying changes no path, and neither a split nor a merge cuts off an office" {
  set_time_limit(120s)
  var network = city.first_network(), rng = random.new(each(0..12))
  for _ in 0..150 {
    blowers = network.layout.blowers()
    order = if rng.chance(0.15) {
      Order.dig(blowers[rng.below(blowers.size)])
    } else {
      sample.any_order(network, edit rng)
    }

    if order is :dig(cell) and not has_neighbor(network, cell) { continue }
    next = carry_out(network, order) catch _ { continue }
    match order {
      :lay(_, _) | :connect(_) => expect network.paths.all(way => next.paths.has(way))
      :split(_) => expect next.layout.blowers().size == blowers.size + 1
      :dig(_) => expect next.layout.blowers().size == blowers.size - 1
    }

    expect served_offices(next) == served_offices(network)
    network = next
  }
}

// Blowers on open ground, with tubes to offices, transfer boxes and each other's tubes.
fn tangle(edit rng: Rng) -> Network {
  var network = after([])
  for _ in 0..4 {
    blower = hex.at(rng.below(24), rng.below(14))
    network = carry_out(network, :split(blower)) catch _ { continue }
    for _ in 0..2 {
      stop = network.paths[rng.below(network.paths.size)].stop()
      goals = [island, stop, stop, network.feeds.key_at(rng.below(network.feeds.size)).cell]
      network = carry_out(network, :lay(blower, goals[rng.below(goals.size)])) catch _ { continue }
    }
  }

  network
}

// Each pair of offices that a letter can go between.
fn journeys(network: Network) -> List<(Cell, Cell)> {
  (signposts, offices) = (Routes(network), [west, east, south, island])
  pairs = offices.flat_map(from => offices.map(to => (from, to)))
  pairs.filter(((from, to)) => signposts.next_leg(from, to) is not none)
}

test "however territories are joined, digging up a blower that has a neighbor parts no offices" {
  set_time_limit(120s)
  var rng = random.new(each(0..30))
  network = tangle(edit rng)
  for blower in network.layout.blowers() {
    is_alone =
      network.paths.all(way => way.blower() == blower or not stops(network, blower).has(way.stop()))

    next = carry_out(network, :dig(blower)) catch _ {
      expect not is_alone and not has_neighbor(network, blower)
      continue
    }

    expect not next.layout.blowers().has(blower)
    expect is_alone or journeys(next) == journeys(network)
  }
}

// A dead end and a blower close off the corner of the map.
expect after([
  :lay(fork, hex.at(0, 1)),
  :split(hex.at(1, 0)),
  :lay(jade, hex.at(0, 0)),
]) fails Refusal.no_way

const rose = hex.at(9, 5)
const crossings = [hex.at(7, 5), hex.at(6, 5), hex.at(5, 5)]

// Rose's tube runs west along row 5, and under three of Jade's in a row. The first two are spurs.
fn under_three() -> Network {
  var layout = sample.two_territories()
  for column in [7, 8] {
    layout.join([hex.at(column, 4), hex.at(column - 1, 5), hex.at(column - 1, 6)])
  }

  layout.put(rose, :blower(:rose))
  layout.put(hex.at(2, 5), :office)
  layout.join(sample.along_row(5, 9, 2))
  Network(layout)
}

test "a dig on a crossing takes the upper tube's branch, and leaves the lower one plain" {
  (before, crossing) = (under_three(), each(crossings))
  network = carry_out(before, :dig(crossing))
  expect network.layout.sites[crossing]
    == Site { piece: :tube, links: [crossing + 1, crossing - 1] }
  expect network.owner(crossing) == rose and not network.layout.sites.has(crossing + hex.columns)
  expect network.paths.last() == before.paths.last()
  expect crossings.count(cell => network.layout.is_crossing(cell)) == 2
}

test "a dig on either side takes the lower tube from under them all, and leaves the upper ones" {
  network = carry_out(under_three(), :dig(hex.at(each(8, 4, 3), 5)))
  expect network.layout.links(rose).is_empty() and network.layout.lacks_tube(hex.at(2, 5))
  expect network.paths == after([]).paths
  expect crossings.all(cell => network.owner(cell) == jade and network.open_tubes().has(cell))
}

test "a blower that takes its tubes with it leaves those that they crossed" {
  without_rose = carry_out(under_three(), :dig(rose))
  expect without_rose.paths == after([]).paths
    and without_rose.feeds.size == after([]).feeds.size + 4

  var network = under_three()
  for cell in [box, jade] { network = carry_out(network, :dig(cell)) }
  expect network.paths == under_three().paths[4..] and network.open_tubes().size == 6 + 3
}
