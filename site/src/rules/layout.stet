// What stands in each cell, and which neighbors it's joined to.
import json { Json }
import ./hex { Cell }

// Each blower is painted in a livery of its own, which also limits how many there can be.
pub table Livery | title: Str | paint: u32 {
  jade           | "Jade"     | 0x2fe0a0
  cobalt         | "Cobalt"   | 0x4b8dff
  rose           | "Rose"     | 0xff7ac0
  lime           | "Lime"     | 0xb4f03c
  violet         | "Violet"   | 0xb07cff
  flame          | "Flame"    | 0xff8a2e
  azure          | "Azure"    | 0x45dcff
  pearl          | "Pearl"    | 0xe6e9f2
}

pub type Piece = tube | blower(Livery) | office | transfer_box

pub data Site { piece: Piece, links: List<Cell> = [] }

pub type Layout { pub readonly sites: Map<Cell, Site> = Map() }

pub Layout is Json
pub Site is Json
pub Piece is Json
pub Livery is Json

pub fn Layout.new() -> Layout { Layout {} }

pub fn Layout.piece(self, cell: Cell) -> Piece? { @sites.get(cell)?.piece }

pub fn Layout.links(self, cell: Cell) -> [Cell] { @sites[cell].links }

// A capsule can wait anywhere but in a tube.
pub fn Layout.is_building(self, cell: Cell) -> Bool {
  claim result == (@piece(cell) is some(:blower(_) | :office | :transfer_box))

  @sites.get(cell) is some(site) and site.piece != :tube
}

pub fn Layout.is_beside_building(self, cell: Cell) -> Bool {
  hex.neighbors(cell).any(neighbor => @is_building(neighbor))
}

pub fn Layout.lacks_tube(self, cell: Cell) -> Bool {
  @piece(cell) == :office and @links(cell).is_empty()
}

pub fn Layout.blowers(self) -> List<Cell> {
  claim every cell: Cell { result.has(cell) == (@piece(cell) is some(:blower(_))) }

  @sites.filter_map((cell, site) => if site.piece is :blower(_) { cell } else { none })
}

// Puts a piece in a cell. If one was there, the new one takes over its links.
pub fn Layout.put(edit self, cell: Cell, piece: Piece) {
  @sites.get_or_insert(cell, Site { piece }).piece = piece
}

// Joins each cell to the next, and puts a tube in those that are empty.
pub fn Layout.join(edit self, cells: [Cell]) {
  for at in 1..cells.size {
    @sites.get_or_insert(cells[at - 1], Site { piece: :tube }).links.push(cells[at])
    @sites.get_or_insert(cells[at], Site { piece: :tube }).links.push(cells[at - 1])
  }
}

pub fn Layout.remove(edit self, cell: Cell) {
  site = @sites.swap_remove(cell) else return
  for neighbor in site.links { @sites[neighbor].links.retain(link => link != cell) }
}
