// A layout that has been surveyed, so that it's known where each blower's air can go.
import ./hex { Cell }
import ./layout { Layout, Livery }
import ./path { Path }

// A tube gets its air from `blower`, by way of its neighbor `from`.
pub data Feed { blower: Cell, from: Cell }

// A blower's territory is the tubes that it feeds. They form a tree, whose leaves are its stops.
pub type Network {
  pub readonly layout: Layout,
  pub readonly feeds: Map<Cell, Feed>,
  pub readonly paths: List<Path>,
}
  // Its paths are all the ways along the tubes from a blower to a stop, and no others.
  claim every way in @paths { follows_tubes(way, @layout) }
  claim has_every_path(@paths, @layout)
  // Each tube of a path gets its air from that path's blower, so no two blowers' paths share one.
  claim every way in @paths { is_fed(way.cells[..way.cells.size - 1], @feeds) }

pub spec fn follows_tubes(way: Path, built: Layout) -> Bool {
  is_trail(way.cells[..way.cells.size - 1], built)
    and are_joined(way.cells[way.cells.size - 2], way.stop(), built)
    and built.piece(way.stop()) is some(:office | :transfer_box)
}

// A blower, and then tubes that are each joined to the one before.
spec fn is_trail(cells: [Cell], built: Layout) -> Bool {
  cells.size > 0 and built.piece(cells[0]) is some(:blower(_)) and every at in 1..cells.size {
    built.piece(cells[at]) == :tube and are_joined(cells[at - 1], cells[at], built)
  }
}

spec fn are_joined(cell: Cell, next: Cell, built: Layout) -> Bool {
  built.sites.get(cell) is some(site) and site.links.has(next)
}

spec fn has_every_path(paths: [Path], built: Layout) -> Bool {
  opaque

  every way: Path {
    if follows_tubes(way, built) { paths.has(way) }
  }
}

spec fn is_fed(trail: [Cell], feeds: Map<Cell, Feed>) -> Bool {
  every at in 1..trail.size {
    feeds.get(trail[at]) == Feed { blower: trail[0], from: trail[at - 1] }
  }
}

// So one blower's volley never keeps another blower from starting its own.
pub proof fn territories_are_apart(network: Network, one: Path, other: Path) {
  require network.paths.has(one) and network.paths.has(other) and one.blower() != other.blower()
  claim one.is_apart_from(other)
}

// A tube is fed twice if it's in a loop, or joins two blowers without a transfer box between.
pub type Flaw = fed_twice | link_to_nothing

// This is for a layout that the program has made itself.
pub fn Network.new(take built: Layout) -> Network {
  claim identical(result.layout, old built)

  Network.survey(built) catch flaw { panic("the survey found a flaw: {flaw.name}") }
}

pub fn Network.survey(take built: Layout) -> Network {
  claim if succeeds { identical(result.layout, old built) }

  var feeds = Map<Cell, Feed>(), paths = List<Path>()
  for blower, site in built.sites {
    invariant every way in paths { is_surveyed(way, built, feeds) }
    invariant every cell, _ in feeds { built.piece(cell) == :tube }
    invariant every way: Path {
      if follows_tubes(way, built) and not _rest.has(way.blower()) { paths.has(way) }
    }

    if site.piece is :blower(_) { follow(built, [blower], edit feeds, edit paths) }
  }

  Network { layout: built, feeds, paths }
}

spec fn is_surveyed(way: Path, built: Layout, feeds: Map<Cell, Feed>) -> Bool {
  follows_tubes(way, built) and is_fed(way.cells[..way.cells.size - 1], feeds)
}

spec fn goes_beyond(way: Path, trail: [Cell]) -> Bool {
  trail.size < way.cells.size and every at, cell in trail { way.cells[at] == cell }
}

// Surveys all that lies beyond the last cell of `trail`.
fn follow(built: Layout, trail: [Cell], edit feeds: Map<Cell, Feed>, edit paths: List<Path>)
    fails Flaw {
  require trail.size > 0
  proved require is_trail(trail, built) and is_fed(trail, feeds)
  proved require every cell, _ in feeds { built.piece(cell) == :tube }
  proved require every way in paths { is_surveyed(way, built, feeds) }
  claim every cell, _ in feeds { built.piece(cell) == :tube }
  claim every way in paths { is_surveyed(way, built, feeds) }
  claim every cell, feed in old feeds { feeds.get(cell) == feed }
  claim every way in old paths { paths.has(way) }
  claim every way: Path {
    if succeeds and follows_tubes(way, built) and goes_beyond(way, trail) { paths.has(way) }
  }

  here = trail[trail.size - 1]
  prove built.sites.has(here)
  links = built.links(here)
  for turn, next in links {
    invariant every cell, _ in feeds { built.piece(cell) == :tube }
    invariant every way in paths { is_surveyed(way, built, feeds) }
    invariant every cell, feed in old feeds { feeds.get(cell) == feed }
    invariant every way in old paths { paths.has(way) }
    invariant every way: Path {
      if follows_tubes(way, built)
          and goes_beyond(way, trail)
          and links[..turn].has(way.cells[trail.size]) {
        paths.has(way)
      }
    }

    if feeds.get(here)?.from == next { continue }
    piece = built.piece(next) else fail Flaw.link_to_nothing
    if feeds.has(next) or piece is :blower(_) { fail Flaw.fed_twice }
    if piece != :tube {
      paths.push(Path { cells: trail + [next] })
    } else {
      feeds[next] = Feed { blower: trail[0], from: here }
      follow(built, trail + [next], edit feeds, edit paths)
    }
  }
}

// The blower whose air is in a tube or a blower. A stop belongs to none.
pub fn Network.owner(self, cell: Cell) -> Cell? {
  if @layout.piece(cell) is some(:blower(_)) { cell } else { @feeds.get(cell)?.blower }
}

// The livery of the blower that serves a cell. At a transfer box, it's the first tube's.
pub fn Network.livery(self, cell: Cell) -> Livery? {
  match try @layout.piece(cell) {
    :blower(livery) => livery
    :tube => @livery(try @owner(cell))
    :office | :transfer_box => @livery(try @layout.links(cell).first())
  }
}

// The neighbors that air from the blower can go on to. A cell with several is a switch.
pub fn Network.branches(self, cell: Cell) -> List<Cell> {
  @layout.links(cell).filter(link => @feeds.get(cell)?.from != link)
}

// The tubes that lead from this one back to its blower, beginning with itself.
pub fn Network.upstream(self, cell: Cell) -> List<Cell> {
  var cells = List<Cell>(), here = cell
  while @feeds.get(here) is some(feed) {
    cells.push(here)
    here = feed.from
  }

  cells
}
