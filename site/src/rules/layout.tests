import ./city

// The same tubes, but with each lower one moved to a spare cell, so that none touch. `homes` has
// the cell that each of those stands for. Only the tools that lay tubes care where a cell is.
pub data Uncrossed { layout: Layout, homes: Map<Cell, Cell> }

pub fn Uncrossed.new(crossed: Layout) -> Uncrossed {
  var spare = List
    .filled_by(hex.columns * hex.rows, k => Cell(k))
    .filter(cell => not crossed.sites.has(cell) and city.office_at(cell) is none)
  var moved = Map<Cell, Cell>(), homes = Map<Cell, Cell>()
  for cell, site in crossed.sites {
    if site.under is none { continue }
    moved[cell] = spare.pop() else panic("the map is full")
    homes[moved[cell]] = cell
  }

  var sites = Map<Cell, Site>()
  for cell, site in crossed.sites {
    sites[cell] = Site { piece: site.piece, links: relinked(crossed, moved, cell, site.links) }
    if site.under is some((one, other)) {
      sites[moved[cell]] = Site {
        piece: :tube,
        links: relinked(crossed, moved, cell, [one, other]),
      }
    }
  }

  Uncrossed { layout: Layout { sites }, homes }
}

fn relinked(crossed: Layout, moved: Map<Cell, Cell>, cell: Cell, links: [Cell]) -> List<Cell> {
  links.map(link => if crossed.links(link).has(cell) { link } else { moved[link] })
}

pub fn Uncrossed.at_home(self, cells: [Cell]) -> List<Cell> {
  cells.map(cell => @homes.get(cell) else cell)
}
