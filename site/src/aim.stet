// What a pointer means, with each tool.
import shading { Vec2 }
import ./rules/hex { Cell }
import ./rules/layout { Layout, Piece, Site }
import ./rules/works { Order, Refusal }

pub table Tool | label: Str      | hint: Str {
  lay          | "Lay tube"      | "Drag from a tube to an office, to open ground, or to another territory."
  split        | "Add blower"    | "Click a tube far from its blower, to split that territory in two."
  dig          | "Dig up"        | "Click a tube to take out its branch, or a blower to merge its territory."
  post         | "Post a letter" | "Drag from one office to another and follow it, or click one for a mailbag."
}

// `cell` is what the tool took the pointer to mean, when it last moved.
pub data Pointer { place: Vec2, cell: Cell? }

// The tool is aimed `at` a cell. If it's being dragged, that began at `from`.
pub data Aim { at: Cell?, from: Cell?, is_on_going: Bool }

// What a tool does when it's let go.
pub type Deed =
  | nothing
  | order(Order)
  | letter(from: Cell, to: Cell)
  | mailbag(from: Cell)
  | refusal(Refusal)

// Tools work on the network as ordered. But the map still shows the buildings that are `going`, so
// the aim stops at one of those, and doesn't reach what's to take its place.
pub fn Aim.new(cursor: Cell?, pointer: Pointer?, from: Cell?, going: Map<Cell, Site>) -> Aim {
  at = cursor else pointer?.cell_among(going)
  Aim { at, from, is_on_going: at is some(cell) and going.has(cell) }
}

fn Pointer.cell_among(self, buildings: Map<Cell, Site>) -> Cell? {
  building_over(@place, buildings.keys(), buildings) else @cell
}

// A building is taken before the tube that it hides, and a piece that's within reach before the
// bare cell under the pointer. A letter only looks for offices.
pub fn Tool.cell_near(self, layout: Layout, place: Vec2, reach: F32) -> Cell? {
  cells = layout.sites.keys()
    .filter(cell => self != :post or layout.piece(cell) == :office)
    .sorted_by(cell => distance(cell, place))
  building_over(place, cells, layout.sites)
    else cells.first_where(cell => distance(cell, place) < reach)
    else hex.under(place)
}

// The first of these cells that has a building drawn over a place.
fn building_over(place: Vec2, cells: [Cell], sites: Map<Cell, Site>) -> Cell? {
  cells.first_where(cell => distance(cell, place) < drawn_radius(sites[cell].piece))
}

fn distance(cell: Cell, place: Vec2) -> F32 { (hex.center(cell) - place).length() }

// How far a piece is drawn over its neighbors.
table drawn_radius(piece: Piece) -> F32 {
  :blower(_)    => 0.93
  :transfer_box => 0.68
  :office       => 0.59
  :tube         => 0
}

// Any other drag moves the map.
pub fn Tool.drags_from(self, layout: Layout, cell: Cell) -> Bool {
  match self {
    :lay => layout.sites.has(cell)
    :post => layout.piece(cell) == :office
    :split | :dig => false
  }
}

pub fn Tool.deed(self, layout: Layout, aim: Aim) -> Deed {
  if aim.is_on_going { return :refusal(:already_going) }
  at = aim.at else return :nothing
  match self {
    :lay if aim.from is some(from) and from != at => :order(:lay(from, at))
    :lay if layout.lacks_tube(at) => :order(:connect(at))
    :split => :order(:split(at))
    :dig if layout.sites.has(at) => :order(:dig(at))
    :post if aim.from == at => :mailbag(at)
    :post if aim.from is some(from) => :letter(from, at)
    else => :nothing
  }
}
