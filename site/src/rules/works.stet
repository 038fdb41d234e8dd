// The changes that can be ordered to a network. Each gives a new layout, or fails with a Refusal.
import ./hex { Cell }
import ./layout { Layout, Livery }
import ./network { Network }
import ./squares
import ./trench

// `connect` lays a tube to an office from whichever tube is nearest.
pub type Order = lay(from: Cell, to: Cell) | connect(office: Cell) | split(at: Cell) | dig(at: Cell)

// Whose order it is. Only the user's can be undone, and only the engineer's tubes have to keep off
// the empty squares.
pub type Builder = user | engineer

fn Order.builds_on(self) -> List<Cell> {
  match self {
    :lay(from, to) => [from, to]
    :connect(cell) | :split(cell) => [cell]
    :dig(_) => []
  }
}

// `carry_out` gives all of these but `already_going`, since a network doesn't know what's waiting.
// `Town.order` gives that one, and so does aim.stet, for a pointer on any part of the building.
pub table Refusal    | reason: Str {
  no_air             | "A tube has to begin or end at a blower or another tube."
  no_way             | "There's no clear way through to there."
  on_crossing        | "That's a crossing, and nothing can be built on one."
  would_loop         | "That would make a loop, where air could go both ways."
  office_taken       | "That office already has its tube."
  no_room_for_box    | "There's no room on the way for a transfer box."
  no_room_for_blower | "A blower needs a spot that's clear of other buildings."
  no_blower_left     | "All eight blowers are in use."
  nothing_to_dig     | "Only a tube, a transfer box or a blower can be dug up."
  no_box_to_merge_by | "Territories only merge through a transfer box that has just two tubes."
  already_going      | "That's already going, and is waiting for a volley."
}

pub fn carry_out(network: Network, order: Order, builder: Builder = :user) -> Network {
  // No order opens an office.
  claim if succeeds { network.layout.has_offices_of(result.layout) }

  if order.builds_on().any(cell => network.layout.is_crossing(cell)) { fail Refusal.on_crossing }
  Network(match order {
    :lay(from, to) if network.owner(from) is not none => lay(network, [from], to, builder)
    :lay(from, to) if network.owner(to) is not none => lay(network, [to], from, builder)
    :lay(_, _) => fail Refusal.no_air
    :connect(office) =>
      lay(network, network.open_tubes() + network.layout.blowers(), office, builder)
    :split(cell) => split(network, cell)
    :dig(cell) => dig(network, cell)
  })
}

// A tube that runs into another territory gets a transfer box halfway.
fn lay(network: Network, starts: [Cell], goal: Cell, builder: Builder) -> Layout {
  claim if succeeds { network.layout.has_offices_of(result) }

  course = find_course(network, starts, goal, builder) else fail Refusal.no_way
  check_goal(network, goal, network.owner(course[0]))

  var layout = copy network.layout
  layout.join(course)
  if network.owner(goal) is not none { layout.put(place_for_box(layout, course), :transfer_box) }
  layout
}

// The cells that a builder's tube would take, from the best of `starts`.
pub fn find_course(network: Network, starts: [Cell], goal: Cell, builder: Builder) -> List<Cell>? {
  barred: List<Cell> = if builder == :engineer { squares.reserved(network.layout) } else { [] }
  trench.find(network, starts, goal, barred)
}

fn check_goal(network: Network, goal: Cell, blower: Cell?) {
  site = network.layout.sites.get(goal) else return
  if site.piece == :office and not site.links.is_empty() { fail Refusal.office_taken }
  if network.owner(goal) == blower or network.blowers_at(goal).any(other => other == blower) {
    fail Refusal.would_loop
  }
}

// The cell nearest the middle of a course that's neither one of its ends, a fork, a crossing, nor
// crowded. It's only beside an office's square if it has to be.
fn place_for_box(layout: Layout, course: [Cell]) -> Cell {
  var suitable = List<Int>()
  for at in 1..course.size - 1 {
    if layout.is_plain_tube(course[at]) and not layout.is_beside_building(course[at]) {
      suitable.push(at)
    }
  }

  best = suitable.min_by(at => (squares.is_near(course[at]), (2 * at + 1 - course.size).abs()))
  course[best else fail Refusal.no_room_for_box]
}

// Puts up a blower. If that's on a tube, a transfer box is cut in halfway back to the old blower,
// and all that lies beyond the box becomes the new blower's territory.
fn split(network: Network, cell: Cell) -> Layout {
  claim if succeeds { network.layout.has_offices_of(result) }

  var layout = copy network.layout
  if layout.is_building(cell) or layout.is_beside_building(cell) { fail Refusal.no_room_for_blower }
  livery = spare_livery(layout) else fail Refusal.no_blower_left
  layout.put(cell, :blower(livery))
  if network.owner(cell) is some(blower) {
    layout.put(place_for_box(layout, network.upstream(cell) + [blower]), :transfer_box)
  }

  layout
}

fn spare_livery(layout: Layout) -> Livery? {
  Livery.all.first_where(livery => not layout.sites.any((_, site) => site.piece == :blower(livery)))
}

// Takes a piece out, along with the tubes that are of no use without it. A blower hands its
// territory to a neighbor, through a transfer box that the two have to themselves. Only one that
// has no neighbor takes its tubes with it.
fn dig(network: Network, cell: Cell) -> Layout {
  claim if succeeds { network.layout.has_offices_of(result) }

  var layout = copy network.layout
  if layout.piece(cell) is none | some(:office) { fail Refusal.nothing_to_dig }
  if box_to_neighbor(network, cell) is some(box) {
    layout.put(cell, :tube)
    layout.put(box, :tube)
  } else if borders_another(network, cell) {
    fail Refusal.no_box_to_merge_by
  } else {
    layout.remove(cell)
  }

  // A lower tube goes with the tubes at its ends.
  fed = Network(layout).feeds
  for tube, _ in network.feeds {
    if tube.level == :upper and not fed.has(tube) { layout.remove(tube.cell) }
  }

  trim_loose_ends(edit layout, network.layout)
  layout
}

fn box_to_neighbor(network: Network, blower: Cell) -> Cell? {
  stops = network.paths.filter(way => way.blower() == blower).map(way => way.stop())
  stops.first_where(stop => network.blowers_at(stop) is [one, other] and one != other)
}

fn borders_another(network: Network, blower: Cell) -> Bool {
  network.paths.any(
    way => way.blower() == blower and network.blowers_at(way.stop()).any(other => other != blower)
  )
}

// A dead end that was already there is left alone, since it may be a tube that's half laid.
fn trim_loose_ends(edit layout: Layout, before: Layout) {
  claim (old layout).has_offices_of(layout)

  loop {
    loose = layout.sites.filter((cell, site) => {
      site.piece is :tube | :transfer_box and site.links.size < 2 and before.sites.get(cell) != site
    })

    if loose.is_empty() { return }
    for cell, _ in loose { layout.remove(cell) }
  }
}
