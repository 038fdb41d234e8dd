// What a pointer means, with each tool.
import shading { Vec2 }
import ./rules/hex { Cell }
import ./rules/layout { Layout, Piece, Site }
import ./rules/works { Order }

pub table Tool | label: Str      | hint: Str {
  lay          | "Lay tube"      | "Drag from a tube to an office, to open ground, or to another territory."
  split        | "Add blower"    | "Click a tube far from its blower, to split that territory in two."
  dig          | "Dig up"        | "Click a tube to take out its branch, or a blower to merge its territory."
  post         | "Post a letter" | "Drag from one office to another and follow it, or click one for a mailbag."
}

// The pointer is over the cell `at`. If it's dragging, that began at `from`.
pub data Aim { at: Cell, from: Cell? = none }

// A building is taken before the tube that it hides, and a piece that's within reach before the
// bare cell under the pointer. A letter only looks for offices.
pub fn Tool.cell_near(self, layout: Layout, place: Vec2, reach: F32) -> Cell? {
  cells = layout.sites.keys()
    .filter(cell => self != :post or layout.piece(cell) == :office)
    .sorted_by(cell => distance(cell, place))
  cells.first_where(cell => distance(cell, place) < drawn_radius(layout.sites[cell].piece))
    else cells.first_where(cell => distance(cell, place) < reach)
    else hex.under(place)
}

// The one of these buildings that's drawn over a place.
pub fn building_over(buildings: Map<Cell, Site>, place: Vec2) -> Cell? {
  buildings.keys().first_where(cell => distance(cell, place) < drawn_radius(buildings[cell].piece))
}

fn distance(cell: Cell, place: Vec2) -> F32 { (hex.center(cell) - place).length() }

// How far a piece is drawn over its neighbors.
table drawn_radius(piece: Piece) -> F32 {
  :blower(_)    => 0.93
  :transfer_box => 0.68
  :office       => 0.59
  :tube         => 0
}

// Any other drag moves the map.
pub fn Tool.drags_from(self, layout: Layout, cell: Cell) -> Bool {
  match self {
    :lay => layout.sites.has(cell)
    :post => layout.piece(cell) == :office
    :split | :dig => false
  }
}

// What letting go here would order.
pub fn Tool.order(self, layout: Layout, aim: Aim) -> Order? {
  match self {
    :lay if aim.from is some(from) and from != aim.at => :lay(from, aim.at)
    :lay if layout.lacks_tube(aim.at) => :connect(aim.at)
    :split => :split(aim.at)
    :dig if layout.sites.has(aim.at) => :dig(aim.at)
    else => none
  }
}
