// A layout that has been surveyed, so that it's known where each blower's air can go.
import ./hex { Cell }
import ./layout { Layout, Livery }
import ./path { Path }

// A tube gets its air from `blower`, by way of its neighbor `from`.
pub data Feed { blower: Cell, from: Cell }

// A blower's territory is the tubes that it feeds. They form a tree, whose leaves are its stops.
pub type Network {
  pub readonly layout: Layout,
  pub readonly feeds: Map<Cell, Feed>,
  pub readonly paths: List<Path>,
}
  claim every way in @paths { joins_buildings(way, @layout) }

pub spec fn joins_buildings(way: Path, built: Layout) -> Bool {
  built.is_building(way.blower()) and built.is_building(way.stop())
}

// It's a panic if the tubes make a loop, or join two blowers without a transfer box between.
pub fn Network.new(take built: Layout) -> Network {
  var feeds = Map<Cell, Feed>(), paths = List<Path>()
  for blower, site in built.sites {
    if site.piece is :blower(_) { follow(built, [blower], edit feeds, edit paths) }
  }

  Network { layout: built, feeds, paths }
}

// Surveys all that lies beyond the last cell of `trail`.
fn follow(built: Layout, trail: [Cell], edit feeds: Map<Cell, Feed>, edit paths: List<Path>) {
  require trail.size > 0 and built.is_building(trail[0])
  proved require every way in paths { joins_buildings(way, built) }
  claim every way in paths { joins_buildings(way, built) }

  here = trail[trail.size - 1]
  for next in built.links(here) {
    if feeds.get(here)?.from == next { continue }
    if feeds.has(next) or built.piece(next) is some(:blower(_)) { panic("a tube is fed twice") }
    if built.is_building(next) {
      paths.push(Path { cells: trail + [next] })
    } else {
      feeds[next] = Feed { blower: trail[0], from: here }
      follow(built, trail + [next], edit feeds, edit paths)
    }
  }
}

// The blower whose air is in a tube or a blower. A stop belongs to none.
pub fn Network.owner(self, cell: Cell) -> Cell? {
  if @layout.piece(cell) is some(:blower(_)) { cell } else { @feeds.get(cell)?.blower }
}

// The livery of the blower that serves a cell. At a transfer box, it's the first tube's.
pub fn Network.livery(self, cell: Cell) -> Livery? {
  match try @layout.piece(cell) {
    :blower(livery) => livery
    :tube => @livery(try @owner(cell))
    :office | :transfer_box => @livery(try @layout.links(cell).first())
  }
}

// The neighbors that air from the blower can go on to. A cell with several is a switch.
pub fn Network.branches(self, cell: Cell) -> List<Cell> {
  @layout.links(cell).filter(link => @feeds.get(cell)?.from != link)
}

// The tubes that lead from this one back to its blower, beginning with itself.
pub fn Network.upstream(self, cell: Cell) -> List<Cell> {
  var cells = List<Cell>(), here = cell
  while @feeds.get(here) is some(feed) {
    cells.push(here)
    here = feed.from
  }

  cells
}
