// A layout that has been surveyed, so that it's known where each blower's air can go.
import ./hex { Cell }
import ./layout { Layout, Level, Livery, Spot }
import ./path { Inlet, Path }

// A tube gets its air from `blower`, by way of its neighbor `from`.
pub data Feed { blower: Cell, from: Cell }

// A blower's territory is the tubes that it feeds. They form a tree, whose leaves are its stops.
pub type Network {
  pub readonly layout: Layout,
  pub readonly feeds: Map<Spot, Feed>,
  pub readonly paths: List<Path>,
}
  // Its paths are all the ways along the tubes from a blower to a stop, and no others.
  claim every way in @paths { follows_tubes(way, @layout) }
  claim has_every_path(@paths, @layout)
  // Each tube of a path gets its air from that path's blower, so no two blowers' paths share one.
  claim every way in @paths { is_fed(way.cells[..way.cells.size - 1], @layout, @feeds) }

pub spec fn follows_tubes(way: Path, built: Layout) -> Bool {
  is_trail(way.cells[..way.cells.size - 1], built)
    and leads_to(way.inlet(way.cells.size - 2), way.stop(), built)
    and built.piece(way.stop()) is some(:office | :transfer_box)
}

// A blower, and then tubes that are each joined to the one before.
spec fn is_trail(cells: [Cell], built: Layout) -> Bool {
  cells.size > 0 and built.piece(cells[0]) is some(:blower(_)) and every at in 1..cells.size {
    built.piece(cells[at]) == :tube and leads_to(Inlet.on(cells, at - 1), cells[at], built)
  }
}

// The tube that an inlet leads into is joined to `next`. The other tube of a crossing doesn't
// count.
spec fn leads_to(inlet: Inlet, next: Cell, built: Layout) -> Bool {
  site = built.sites.get(inlet.cell) else return false
  (one, other) = site.under else return site.links.has(next)
  if inlet.from == one or inlet.from == other {
    next == one or next == other
  } else {
    site.links.has(next) and next != one and next != other
  }
}

spec fn has_every_path(paths: [Path], built: Layout) -> Bool {
  opaque

  every way: Path {
    if follows_tubes(way, built) { paths.has(way) }
  }
}

spec fn is_fed(trail: [Cell], built: Layout, feeds: Map<Spot, Feed>) -> Bool {
  every at in 1..trail.size {
    feeds.get(built.spot(Inlet.on(trail, at))) == Feed { blower: trail[0], from: trail[at - 1] }
  }
}

// So one blower's volley never keeps another blower from starting its own.
pub proof fn territories_are_apart(network: Network, one: Path, other: Path) {
  require network.paths.has(one) and network.paths.has(other) and one.blower() != other.blower()
  claim one.is_apart_from(other)
}

// Where two paths have a cell in common, or one has it twice, both end there, or it's one tube with
// one blower's air coming in by one side, or it's a crossing with one above and the other below.
pub proof fn paths_meet_only_at_crossings(
  network: Network,
  one: Path,
  here: Int,
  other: Path,
  there: Int,
) {
  require network.paths.has(one) and 0 <= here < one.cells.size
  require network.paths.has(other) and 0 <= there < other.cells.size
  require one.cells[here] == other.cells[there]

  spec built = network.layout
  claim if built.piece(one.cells[here]) is some(:office | :transfer_box) {
    here == one.cells.size - 1 and there == other.cells.size - 1
  } else if built.piece(one.cells[here]) != :tube
      or built.spot(one.inlet(here)) == built.spot(other.inlet(there)) {
    one.blower() == other.blower() and one.inlet(here) == other.inlet(there)
  } else {
    built.is_crossing(one.cells[here])
  }
}

// A path leaves a crossing by the lower tube just if it came in by it, and then at its other end.
pub proof fn no_air_changes_tubes(network: Network, way: Path, at: Int) {
  require network.paths.has(way) and 0 < at < way.cells.size - 1

  spec (before, after) = (way.cells[at - 1], way.cells[at + 1])
  claim if network.layout.sites.get(way.cells[at])?.under is some((one, other)) {
    (before == one and after == other)
      or (before == other and after == one)
      or (before != one and before != other and after != one and after != other)
  }
}

// A path lasts as long as its own pieces and joins do, whatever is laid or dug over or under it.
pub proof fn only_its_own_tubes_count(before: Network, after: Network, way: Path) {
  require before.paths.has(way)
  require every cell in way.cells { after.layout.piece(cell) == before.layout.piece(cell) }
  require every at in 0..way.cells.size - 1 {
    own_links(after.layout, way.inlet(at)) == own_links(before.layout, way.inlet(at))
  }

  claim after.paths.has(way)

  prove every at in 0..way.cells.size - 1 {
    leads_to(way.inlet(at), way.cells[at + 1], after.layout)
  }

  prove follows_tubes(way, after.layout)
}

// The links of the tube that an inlet leads into, at whichever level that lies.
spec fn own_links(built: Layout, inlet: Inlet) -> [Cell] {
  opaque

  claim every next: Cell { result.has(next) == leads_to(inlet, next, built) }

  site = built.sites.get(inlet.cell) else return []
  (one, other) = site.under else return site.links
  if inlet.from == one or inlet.from == other {
    [one, other]
  } else {
    site.links.filter(link => link != one and link != other)
  }
}

// A tube is fed twice if it's in a loop, or joins two blowers without a transfer box between.
pub type Flaw = fed_twice | link_to_nothing

// This is for a layout that the program has made itself.
pub fn Network.new(take built: Layout) -> Network {
  claim identical(result.layout, old built)

  Network.survey(built) catch flaw { panic("the survey found a flaw: {flaw.name}") }
}

pub fn Network.survey(take built: Layout) -> Network {
  claim if succeeds { identical(result.layout, old built) }

  var feeds = Map<Spot, Feed>(), paths = List<Path>()
  for blower, site in built.sites {
    invariant every way in paths { is_surveyed(way, built, feeds) }
    invariant every spot, _ in feeds { built.piece(spot.cell) == :tube }
    invariant every way: Path {
      if follows_tubes(way, built) and not _rest.has(way.blower()) { paths.has(way) }
    }

    if site.piece is :blower(_) { follow(built, [blower], edit feeds, edit paths) }
  }

  Network { layout: built, feeds, paths }
}

spec fn is_surveyed(way: Path, built: Layout, feeds: Map<Spot, Feed>) -> Bool {
  follows_tubes(way, built) and is_fed(way.cells[..way.cells.size - 1], built, feeds)
}

spec fn goes_beyond(way: Path, trail: [Cell]) -> Bool {
  trail.size < way.cells.size and every at, cell in trail { way.cells[at] == cell }
}

// Surveys all that lies beyond the last cell of `trail`.
fn follow(built: Layout, trail: [Cell], edit feeds: Map<Spot, Feed>, edit paths: List<Path>)
    fails Flaw {
  require trail.size > 0
  proved require is_trail(trail, built) and is_fed(trail, built, feeds)
  proved require every spot, _ in feeds { built.piece(spot.cell) == :tube }
  proved require every way in paths { is_surveyed(way, built, feeds) }
  claim every spot, _ in feeds { built.piece(spot.cell) == :tube }
  claim every way in paths { is_surveyed(way, built, feeds) }
  claim every spot, feed in old feeds { feeds.get(spot) == feed }
  claim every way in old paths { paths.has(way) }
  claim every way: Path {
    if succeeds and follows_tubes(way, built) and goes_beyond(way, trail) { paths.has(way) }
  }

  inlet = Inlet.on(trail, trail.size - 1)
  prove built.sites.has(inlet.cell)
  links = ways_on(built, inlet)
  for turn, next in links {
    invariant every spot, _ in feeds { built.piece(spot.cell) == :tube }
    invariant every way in paths { is_surveyed(way, built, feeds) }
    invariant every spot, feed in old feeds { feeds.get(spot) == feed }
    invariant every way in old paths { paths.has(way) }
    invariant every way: Path {
      if follows_tubes(way, built)
          and goes_beyond(way, trail)
          and links[..turn].has(way.cells[trail.size]) {
        paths.has(way)
      }
    }

    piece = built.piece(next) else fail Flaw.link_to_nothing
    spot = built.spot(Inlet { from: inlet.cell, cell: next })
    if feeds.has(spot) or piece is :blower(_) { fail Flaw.fed_twice }
    if piece != :tube {
      paths.push(Path { cells: trail + [next] })
    } else {
      feeds[spot] = Feed { blower: trail[0], from: inlet.cell }
      follow(built, trail + [next], edit feeds, edit paths)
    }
  }
}

// The neighbors that air can go on to. A tube with several is a switch.
fn ways_on(built: Layout, inlet: Inlet) -> List<Cell> {
  require built.sites.has(inlet.cell)
  claim every next: Cell {
    result.has(next) == (leads_to(inlet, next, built) and next != inlet.from)
  }

  site = built.sites[inlet.cell]
  site.links_at(site.level(inlet.from)).filter(next => next != inlet.from)
}

pub fn Network.inlet(self, spot: Spot) -> Inlet {
  Inlet { from: @feeds.get(spot)?.from else spot.cell, cell: spot.cell }
}

pub fn Network.branches(self, spot: Spot) -> List<Cell> { ways_on(@layout, @inlet(spot)) }

// The blower whose air is in a tube or a blower. A stop belongs to none.
pub fn Network.owner(self, cell: Cell, level: Level = :upper) -> Cell? {
  if @layout.piece(cell) is some(:blower(_)) {
    cell
  } else {
    @feeds.get(Spot { cell, level })?.blower
  }
}

// The blower of each tube that's joined to a piece. That may be the lower tube of a crossing.
pub fn Network.blowers_at(self, cell: Cell) -> List<Cell> {
  @layout.links(cell).filter_map(link => @owner(link, level: @layout.sites[link].level(cell)))
}

// The livery of the blower that serves a cell. At a transfer box, it's the first tube's.
pub fn Network.livery(self, cell: Cell) -> Livery? {
  match try @layout.piece(cell) {
    :blower(livery) => livery
    :tube => @livery(try @owner(cell))
    :office | :transfer_box => @livery(try @blowers_at(cell).first())
  }
}

// The cells with a tube that can be built on, which leaves out the crossings.
pub fn Network.open_tubes(self) -> List<Cell> {
  @feeds.filter_map((spot, _) => if @layout.is_crossing(spot.cell) { none } else { spot.cell })
}

// The tubes that lead from this one back to its blower, beginning with itself.
pub fn Network.upstream(self, cell: Cell) -> List<Cell> {
  var cells = List<Cell>(), here = Spot { cell }
  while @feeds.get(here) is some(feed) {
    cells.push(here.cell)
    here = @layout.spot(Inlet { from: here.cell, cell: feed.from })
  }

  cells
}
