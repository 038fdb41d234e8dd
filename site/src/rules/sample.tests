// A small network for tests. Along row 4 stand the office `west`, the switch `fork`, the jade
// blower, a transfer box, the cobalt blower and the office `east`. The fork also leads to the
// office `south`, and no tube reaches the office `island`.
import random { Rng }
import ./city
import ./hex { Cell }
import ./layout { Layout }
import ./network { Network }
import ./works { Order }

pub const west = hex.at(2, 4)
pub const fork = hex.at(6, 4)
pub const jade = hex.at(12, 4)
pub const box = hex.at(15, 4)
pub const cobalt = hex.at(18, 4)
pub const east = hex.at(22, 4)
pub const south = hex.at(4, 7)
pub const island = hex.at(14, 12)

pub fn two_territories() -> Layout {
  var built = Layout()
  for office in [west, east, south, island] { built.put(office, :office) }
  built.put(jade, :blower(:jade))
  built.put(cobalt, :blower(:cobalt))
  built.put(box, :transfer_box)
  built.join(List.filled_by(21, k => hex.at(2 + k, 4)))
  built.join([fork, hex.at(5, 5), hex.at(5, 6), south])
  built
}

pub fn any_order(network: Network, edit rng: Rng) -> Order {
  (here, there) = (any_cell(network, edit rng), any_cell(network, edit rng))
  match rng.below(8) {
    0 => :dig(here)
    1 | 2 => :split(here)
    3 => :connect(here)
    else => :lay(here, there)
  }
}

// A random cell is seldom a blower, so merges get a share of their own.
pub fn any_order_or_merge(network: Network, edit rng: Rng) -> Order {
  blowers = network.layout.blowers()
  if blowers.size > 2 and rng.chance(0.1) { return :dig(blowers[rng.below(blowers.size)]) }
  any_order(network, edit rng)
}

// Most of the map is empty, so this favors cells that aren't.
fn any_cell(network: Network, edit rng: Rng) -> Cell {
  sites = network.layout.sites
  if rng.chance(0.25) {
    rng.below(hex.columns * hex.rows)
  } else {
    sites.key_at(rng.below(sites.size))
  }
}

// The cells of a row, westward from one column to another.
pub fn along_row(row: Int, from: Int, to: Int) -> List<Cell> {
  List.filled_by(from - to + 1, k => hex.at(from - k, row))
}

// These orders make a crossing in the first network, where Lime's tube to Old Mint passes under
// Jade's.
pub const lime = hex.at(12, 8)
pub const crossing = hex.at(8, 8)

pub const crossing_orders: List<Order> = [
  :dig(hex.at(3, 6)),
  :split(lime),
  :lay(lime, hex.at(2, 8)),
]

// After those, this joins Lime to Rose.
pub const joining_order = Order.lay(lime, hex.at(12, 18))

// Or else these hand Lime's tube to Jade, whose path then passes under itself.
pub const merging_orders: List<Order> = [:lay(lime, hex.at(7, 9)), :dig(lime)]

// What these orders make of the small network, or of the city's first one.
pub fn after(orders: [Order]) -> Network { carry_out_all(Network(two_territories()), orders) }
pub fn city_after(orders: [Order]) -> Network { carry_out_all(city.first_network(), orders) }

fn carry_out_all(start: Network, orders: [Order]) -> Network {
  var network = copy start
  for order in orders { network = works.carry_out(network, order) }
  network
}

// What an order makes of a network, unless it's refused.
pub fn outcome(network: Network, order: Order) -> Network? {
  works.carry_out(network, order) catch _ { return none }
}
