// An office's square is the cell that it opens in. This is all that guards the squares.
//
// `has_room` is the rule, and says whether an office can open. The user may take that room away.
//
// Two preferences steer anyone's work away from the squares, and give way if they must:
// - `detour_around` makes a tube go round a square where that's easy.
// - `is_near` marks the cells that a transfer box only gets if no other will do. The engineer looks
//   elsewhere for a tube to work on, too.
//
// Two bans hold for the engineer alone:
// - `reserved` has the squares that a new tube can't use, so that it's laid another way.
// - `crowds` judges a job once it's been worked out, buildings and all, so that it can be dropped.
//   The proof that the engineer never takes an office's room rests on this one.
import ./city { Office }
import ./hex { Cell }
import ./layout { Layout, Site }

// In cells.
const longest_detour = 8

// This takes in the cells that are two steps from a square, with a little over for rounding.
const near_distance: F32 = 2.1

// The square is open ground or the end of a tube, and has no building next to it.
pub fn has_room(layout: Layout, office: Office) -> Bool {
  is_taken =
    layout.sites.get(office.cell()) is some(site) and (site.piece != :tube or site.links.size > 1)
  not is_taken and not layout.is_beside_building(office.cell())
}

// A tube that ends on an office's square becomes its tube.
internal fn put_office(edit layout: Layout, office: Office) {
  proved require has_room(layout, office)
  claim only_opens_offices(old layout, layout)
  claim every cell: Cell {
    (layout.piece(cell) == :office)
      == (cell == office.cell() or (old layout).piece(cell) == :office)
  }

  layout.put(office.cell(), :office)
}

// The only change is that an office may stand on open ground, or on the end of a tube.
pub spec fn only_opens_offices(before: Layout, after: Layout) -> Bool {
  every cell: Cell {
    after.sites.get(cell) == before.sites.get(cell) or match before.sites.get(cell) {
      none => after.sites.get(cell) == Site { piece: :office }
      some(site) => site.piece == :tube
        and site.links.size <= 1
        and after.sites.get(cell) == Site { ..site, piece: :office }
    }
  }
}

// How many cells out of its way a tube would go to miss this cell.
pub fn detour_around(cell: Cell) -> Int {
  if city.office_at(cell) is none { 0 } else { longest_detour }
}

// A building here would be close to an office, or to where one is to open.
pub fn is_near(cell: Cell) -> Bool {
  Office.all.any(office => hex.distance(office.cell(), cell) < near_distance)
}

// The squares that another tube could keep an office from opening on. A blower's only tube can't,
// since no more than a dead end is left of it when the blower is dug up.
pub fn reserved(built: Layout) -> List<Cell> {
  Office.all.map(office => office.cell()).filter(square => {
    site = built.sites.get(square) else return true
    site.piece != :office and not site.links.is_empty()
  })
}

// Whether a change adds anything that's in an office's way. That goes for a square that the user
// has blocked too, since the user may yet make way. It's measured against `has_room`, so it mustn't
// be written in terms of that.
pub fn crowds(before: Layout, after: Layout, office: Office) -> Bool {
  claim if has_room(before, office) and not has_room(after, office) { result }

  square = office.cell()
  (hex.neighbors(square) + [square]).any(
    cell => after.is_building(cell) and not before.is_building(cell)
  )
    or (after.sites.get(square)?.links.size else 0)
      > max(before.sites.get(square)?.links.size else 0, 1)
    or after.is_crossing(square) != before.is_crossing(square)
}
