// The city's post offices, and the tubes that it begins with.
import ./hex { Cell }
import ./layout { Layout }
import ./network { Network }
import ./works { Order }

// They open in this order.
pub table Office | title: Str     | column: Int | row: Int {
  northgate      | "Northgate"    | 3           | 2
  observatory    | "Observatory"  | 13          | 1
  old_mint       | "Old Mint"     | 2           | 8
  opera          | "Opera"        | 15          | 9
  exchange       | "Exchange"     | 21          | 12
  guildhall      | "Guildhall"    | 21          | 2
  gazette        | "Gazette"      | 30          | 4
  east_station   | "East Station" | 32          | 12
  parliament     | "Parliament"   | 11          | 16
  infirmary      | "Infirmary"    | 7           | 23
  university     | "University"   | 18          | 26
  fish_market    | "Fish Market"  | 22          | 22
  cathedral      | "Cathedral"    | 28          | 14
  tanneries      | "Tanneries"    | 4           | 19
  arsenal        | "Arsenal"      | 28          | 22
  library        | "Library"      | 17          | 3
  customs        | "Customs"      | 33          | 20
  waterworks     | "Waterworks"   | 2           | 13
  hippodrome     | "Hippodrome"   | 33          | 1
  foundry        | "Foundry"      | 32          | 26
  gasworks       | "Gasworks"     | 2           | 26
  barracks       | "Barracks"     | 26          | 1
  ropewalk       | "Ropewalk"     | 25          | 26
  brewery        | "Brewery"      | 7           | 1
  menagerie      | "Menagerie"    | 12          | 26
  law_courts     | "Law Courts"   | 34          | 8
}

pub const first_offices = 12
pub const first_blowers = [hex.at(9, 6), hex.at(25, 8), hex.at(15, 20)]

pub fn Office.cell(self) -> Cell { hex.at(@column, @row) }

pub fn office_at(cell: Cell) -> Office? { Office.all.first_where(office => office.cell() == cell) }

pub fn offices_in(network: Network) -> List<Office> {
  Office.all.filter(office => network.layout.piece(office.cell()) == :office)
}

// Each of the first tubes is laid by way of these columns and rows.
const first_tubes: List<List<(Int, Int)>> = [
  [(9, 6), (5, 6), (3, 2)],
  [(5, 6), (2, 8)],
  [(25, 8), (19, 8)],
  [(9, 6), (15, 6), (19, 8)],
  [(11, 6), (13, 1)],
  [(13, 6), (15, 9)],
  [(23, 8), (21, 2)],
  [(21, 8), (21, 12)],
  [(25, 8), (28, 8), (30, 4)],
  [(28, 8), (32, 12)],
  [(25, 8), (26, 10)],
  [(15, 20), (19, 20), (22, 18), (26, 10)],
  [(19, 20), (22, 22)],
  [(17, 20), (18, 26)],
  [(15, 20), (11, 20), (6, 14), (9, 6)],
  [(13, 20), (11, 16)],
  [(11, 20), (7, 23)],
]

// Three blowers have four offices each, and a transfer box to each of the other two.
pub fn first_network() -> Network {
  var layout = Layout(), orders = first_blowers.map(cell => Order.split(cell))
  for office in Office.all[..first_offices] { layout.put(office.cell(), :office) }
  for waypoints in first_tubes {
    cells = waypoints.map(((column, row)) => hex.at(column, row))
    for at in 1..cells.size { orders.push(:lay(cells[at - 1], cells[at])) }
  }

  var network = Network(layout)
  for order in orders {
    network = works.carry_out(network, order) catch _ { panic("the first tubes can't be laid") }
  }

  network
}
