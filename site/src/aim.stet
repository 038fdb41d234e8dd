// What a pointer means, with each tool.
import shading { Vec2 }
import ./rules/hex { Cell }
import ./rules/layout { Layout }
import ./rules/works { Order }

pub table Tool | label: Str      | hint: Str {
  lay          | "Lay tube"      | "Drag from a tube to an office, to open ground, or to another territory."
  split        | "Add blower"    | "Click a tube far from its blower, to split that territory in two."
  dig          | "Dig up"        | "Click a tube to take out its branch, or a blower to merge its territory."
  post         | "Post a letter" | "Drag from one office to another and follow it, or click one for a mailbag."
}

// The pointer is over the cell `at`. If it's dragging, that began at `from`.
pub data Aim { at: Cell, from: Cell? = none }

// A piece that's within reach is taken before the bare cell under the pointer.
pub fn cell_near(layout: Layout, place: Vec2, reach: F32) -> Cell? {
  near = layout.sites.keys().filter(cell => (hex.center(cell) - place).length() < reach)
  near.min_by(cell => (hex.center(cell) - place).length()) else hex.under(place)
}

// Any other drag moves the map.
pub fn Tool.drags_from(self, layout: Layout, cell: Cell) -> Bool {
  match self {
    :lay => layout.sites.has(cell)
    :post => layout.piece(cell) == :office
    :split | :dig => false
  }
}

// What letting go here would order.
pub fn Tool.order(self, layout: Layout, aim: Aim) -> Order? {
  match self {
    :lay if aim.from is some(from) and from != aim.at => :lay(from, aim.at)
    :lay if layout.lacks_tube(aim.at) => :connect(aim.at)
    :split => :split(aim.at)
    :dig if layout.sites.has(aim.at) => :dig(aim.at)
    else => none
  }
}
