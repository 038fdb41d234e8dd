// Tests of taking back an order. The cases are those of the ticket for Undo.
import ./city { Office }
import ./hex { Cell }
import ./layout { Livery }
import ./network { Network }
import ./sample
import ./ticks
import ./town { Town }
import ./works { Order }

const northgate_tube = hex.at(4, 4)
const old_mint_tube = hex.at(3, 6)

fn give(edit town: Town, order: Order) { town.order(order, can_be_undone: true) }

fn run(edit town: Town, seconds: Int) {
  for _ in 0..seconds * ticks.per_second { town.tick() }
}

fn liveries(network: Network) -> List<Livery?> {
  network.layout.blowers().map(blower => network.livery(blower))
}

// How many cells each path from a blower to a stop has.
fn lengths(town: Town, blower: Cell, stop: Cell) -> List<Int> {
  town.post.network.paths
    .filter(way => way.blower() == blower and way.stop() == stop)
    .map(way => Int(way.cells.size))
}

test "a dig is taken back once, and there's no redo" {
  var town = Town.under_way()
  expect not town.can_undo() and not town.undo()
  give(edit town, :dig(northgate_tube))
  expect town.planned().layout.lacks_tube(Office.northgate.cell()) and town.undo()
  expect lengths(town, city.first_blowers[0], Office.northgate.cell()) == [9]
  expect not town.can_undo() and not town.undo()
  expect town.plan is none and town.post.network == city.first_network()
}

test "only the last order goes, and neither a refusal nor a letter is a step" {
  var town = Town.under_way()
  for cell in [hex.at(12, 14), hex.at(17, 12)] { give(edit town, :split(cell)) }
  expect give(edit town, :split(hex.at(10, 6))) fails :no_room_for_blower
  expect town.send(Office.northgate.cell(), Office.opera.cell()) is not none
  capsules = copy town.post.capsules
  expect town.undo() and town.post.capsules == capsules
  expect liveries(town.post.network) == [:jade, :cobalt, :rose, :lime]
  give(edit town, :split(hex.at(30, 18)))
  expect town.post.network.livery(hex.at(30, 18)) == :violet
}

test "an order that waits is called off, and the one before it stands" {
  var town = Town.under_way()
  give(edit town, :dig(old_mint_tube))
  give(edit town, :split(hex.at(12, 14)))
  expect town.undo() and town.post.network == city.first_network()
  expect town.plan == sample.city_after([:dig(old_mint_tube)])
  run(edit town, 5)
  expect town.post.network == sample.city_after([:dig(old_mint_tube)])
}

test "once the only order that waits is called off, the town runs as if it had never been given" {
  var town = Town.under_way(), twin = Town.under_way()
  give(edit town, :dig(old_mint_tube))
  expect town.plan is not none and town.undo() and town.plan is none
  run(edit town, 5)
  run(edit twin, 5)
  expect town.post == twin.post
}

test "an undo waits for the volley in a tube that it takes out" {
  var town = Town(1, sample.city_after([:dig(northgate_tube)]))
  northgate = Office.northgate.cell()
  give(edit town, :connect(northgate))
  _ = town.send(northgate, Office.opera.cell())
  town.tick()
  running = copy town.post.air.volleys[city.first_blowers[0]]
  expect town.undo() and town.planned().layout.lacks_tube(northgate)
  while not town.post.network.layout.lacks_tube(northgate) { town.tick() }
  expect town.now() == running.ends_at() and not town.can_undo()
}

test "either tube of a crossing comes back at its own level" {
  var town = Town.under_way()
  (jade, rose, box) = (city.first_blowers[0], city.first_blowers[2], hex.at(7, 10))
  for order in sample.crossing_orders {
    give(edit town, order)
    while town.plan is not none { town.tick() }
  }

  for cell in [sample.lime, sample.crossing] {
    give(edit town, :dig(cell))
    expect not town.planned().layout.is_crossing(sample.crossing) and town.undo()
    expect lengths(town, sample.lime, Office.old_mint.cell()) == [11]
    expect lengths(town, jade, box) == [5] and lengths(town, rose, box) == [17]
    network = town.post.network
    expect network.livery(sample.lime) == :lime
    expect network.owner(sample.crossing) == jade
    expect network.owner(sample.crossing, level: :lower) == sample.lime
    expect network == sample.city_after(sample.crossing_orders)
  }
}

test "a box comes back empty, and its capsules set out again from their senders" {
  var town = Town.under_way()
  box = hex.at(17, 6)
  run(edit town, 7)
  before = copy town.post
  in_box = before.capsules.filter((_, capsule) => capsule.place is :waiting(at, _) and at == box)
  expect in_box.size == 6
  give(edit town, :dig(box))
  expect town.undo() and town.post.network == city.first_network()
  expect (town.post.posted, town.post.delivered) == (before.posted, before.delivered)
  for number, was in before.capsules {
    expect town.post.capsules[number].place == match was.place {
      :waiting(_, since) if in_box.has(number) => :waiting(was.letter.from, since)
      else => was.place
    }
  }

  run(edit town, 120)
  expect in_box.all((number, _) => not town.post.capsules.has(number))
}

test "the engineer's work is no step, and goes with the order before it" {
  var town = Town.under_way()
  town.order(:split(hex.at(12, 14)))
  expect not town.can_undo()
  give(edit town, :dig(northgate_tube))
  town.order(:split(hex.at(17, 12)))
  expect town.undo() and town.planned() == sample.city_after([:split(hex.at(12, 14))])
}

test "the offer lasts just 60 seconds from the user's last order, whatever else is ordered" {
  var town = Town.under_way()
  give(edit town, :dig(old_mint_tube))
  run(edit town, 10)
  give(edit town, :dig(northgate_tube))
  run(edit town, 30)
  town.order(:split(hex.at(12, 14)))
  expect give(edit town, :split(hex.at(10, 6))) fails :no_room_for_blower
  for _ in 0..30 * ticks.per_second - 1 { town.tick() }
  expect town.can_undo()
  town.tick()
  expect not town.can_undo() and not town.undo()
}
