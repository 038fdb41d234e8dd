// What stands in each cell, and which neighbors it's joined to.
import json { Json }
import ./hex { Cell }
import ./path { Inlet }

// Each blower is painted in a livery of its own, which also limits how many there can be.
pub table Livery | title: Str | paint: u32 {
  jade           | "Jade"     | 0x2fe0a0
  cobalt         | "Cobalt"   | 0x4b8dff
  rose           | "Rose"     | 0xff7ac0
  lime           | "Lime"     | 0xb4f03c
  violet         | "Violet"   | 0xb07cff
  flame          | "Flame"    | 0xff8a2e
  azure          | "Azure"    | 0x45dcff
  pearl          | "Pearl"    | 0xe6e9f2
}

pub type Piece = tube | blower(Livery) | office | transfer_box

// At a crossing, a second tube passes `under` the piece, between those two neighbors.
pub data Site { piece: Piece, links: List<Cell> = [], under: (Cell, Cell)? = none }

// Where one length of tube lies. Only a crossing has a lower level.
pub data Spot { cell: Cell, level: Level = :upper }
pub type Level = upper | lower

pub type Layout { pub readonly sites: Map<Cell, Site> = Map() }

pub Layout is Json
pub Site is Json
pub Piece is Json
pub Livery is Json

// The level at which a tube on that neighbor's side lies.
pub fn Site.level(self, neighbor: Cell) -> Level {
  if @under is some((one, other)) and (neighbor == one or neighbor == other) {
    :lower
  } else {
    :upper
  }
}

pub fn Site.links_of_both_levels(self) -> List<Cell> {
  if @under is some((one, other)) { @links + [one, other] } else { @links }
}

pub fn Site.links_at(self, level: Level) -> List<Cell> {
  @links_of_both_levels().filter(link => @level(link) == level)
}

pub fn Layout.new() -> Layout { Layout {} }

pub fn Layout.piece(self, cell: Cell) -> Piece? { @sites.get(cell)?.piece }

pub fn Layout.links(self, cell: Cell) -> [Cell] { @sites[cell].links }

pub fn Layout.is_crossing(self, cell: Cell) -> Bool { @sites.get(cell)?.under is not none }

// No fork, dead end or crossing.
pub fn Layout.is_plain_tube(self, cell: Cell) -> Bool {
  @piece(cell) == :tube and @links(cell).size == 2 and not @is_crossing(cell)
}

// The tube that an inlet leads into.
pub fn Layout.spot(self, inlet: Inlet) -> Spot {
  site = @sites.get(inlet.cell) else return Spot { cell: inlet.cell }
  Spot { cell: inlet.cell, level: site.level(inlet.from) }
}

// Whether a tube from `before` to `after` would go straight through a cell, from one side of the
// plain tube that's there to the other. The sharpest bend only clips a corner, so it has no far
// side.
pub fn Layout.has_way_under(self, before: Cell, cell: Cell, after: Cell) -> Bool {
  site = @sites.get(cell) else return false
  [one, other] = site.links else return false
  site.piece == :tube
    and not site.links.has(before)
    and not site.links.has(after)
    and hex.bend(before, cell, after) == 0
    and hex.bend(one, cell, other) <= 1
}

// A capsule can wait anywhere but in a tube.
pub fn Layout.is_building(self, cell: Cell) -> Bool {
  claim result == (@piece(cell) is some(:blower(_) | :office | :transfer_box))

  @sites.get(cell) is some(site) and site.piece != :tube
}

pub fn Layout.is_beside_building(self, cell: Cell) -> Bool {
  hex.neighbors(cell).any(neighbor => @is_building(neighbor))
}

pub fn Layout.lacks_tube(self, cell: Cell) -> Bool {
  @piece(cell) == :office and @links(cell).is_empty()
}

pub spec fn Layout.has_offices_of(self, other: Layout) -> Bool {
  every cell: Cell {
    if other.piece(cell) == :office { @piece(cell) == :office }
  }
}

pub fn Layout.blowers(self) -> List<Cell> {
  claim every cell: Cell { result.has(cell) == (@piece(cell) is some(:blower(_))) }

  @sites.filter_map((cell, site) => if site.piece is :blower(_) { cell } else { none })
}

// Puts a piece in a cell. If one was there, the new one takes over its links.
pub fn Layout.put(edit self, cell: Cell, piece: Piece) {
  @sites.get_or_insert(cell, Site { piece }).piece = piece
}

// Joins each cell to the next, and puts a tube in those that are empty. Between its ends, it passes
// under any tube that it meets.
pub fn Layout.join(edit self, cells: [Cell]) {
  claim (old self).has_offices_of(self)

  for at, cell in cells {
    (before, after) = (cells.get(at - 1), cells.get(at + 1))
    if @piece(cell) == :tube and (before, after) is (some(one), some(other)) {
      @sites[cell].under = (one, other)
    } else {
      links = [before, after].filter_map(link => link)
      @sites.get_or_insert(cell, Site { piece: :tube }).links.extend(links)
    }
  }
}

// Takes out a piece. If that's the upper tube of a crossing, the lower one is left as a plain tube.
pub fn Layout.remove(edit self, cell: Cell) {
  claim (old self).has_offices_of(self)

  site = @sites.swap_remove(cell) else return
  if site.under is some((one, other)) { @sites[cell] = Site { piece: :tube, links: [one, other] } }
  for neighbor in site.links { @unlink(neighbor, from: cell) }
}

// A tube can't end under another, so it's cut back past any crossings.
fn Layout.unlink(edit self, cell: Cell, from: Cell) {
  claim every any_cell: Cell { @piece(any_cell) == (old self).piece(any_cell) }

  if @sites[cell].under is some((one, other)) and (from == one or from == other) {
    @sites[cell].under = none
    @unlink(if from == one { other } else { one }, from: cell)
  } else {
    @sites[cell].links.retain(link => link != from)
  }
}
