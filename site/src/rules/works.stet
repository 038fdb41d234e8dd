// The changes that can be ordered to a network. Each gives a new layout, or fails with a Refusal.
import ./hex { Cell }
import ./layout { Layout }
import ./network { Network }
import ./trench

// `connect` lays a tube to an office from whichever tube is nearest.
pub type Order = lay(from: Cell, to: Cell) | connect(office: Cell)

pub table Refusal | reason: Str {
  no_air          | "A tube has to begin or end at a blower or another tube."
  no_way          | "There's no clear way through to there."
  would_loop      | "That would make a loop, where air could go both ways."
  office_taken    | "That office already has its tube."
  no_room_for_box | "There's no room on the way for a transfer box."
}

pub fn carry_out(network: Network, order: Order) -> Network {
  Network(match order {
    :lay(from, to) if network.owner(from) is not none => lay(network, [from], to)
    :lay(from, to) if network.owner(to) is not none => lay(network, [to], from)
    :lay(_, _) => fail Refusal.no_air
    :connect(office) => lay(network, network.feeds.keys() + network.layout.blowers(), office)
  })
}

// A tube that runs into another territory gets a transfer box halfway.
fn lay(network: Network, starts: [Cell], goal: Cell) -> Layout {
  course = trench.find(network, starts, goal) else fail Refusal.no_way
  check_goal(network, goal, network.owner(course[0]))
  box = if network.owner(goal) is none { none } else { place_for_box(network.layout, course) }

  var layout = network.layout
  layout.join(course)
  if box is some(cell) { layout.put(cell, :transfer_box) }
  layout
}

fn check_goal(network: Network, goal: Cell, blower: Cell?) {
  site = network.layout.sites.get(goal) else return
  if site.piece == :office and not site.links.is_empty() { fail Refusal.office_taken }
  if network.owner(goal) == blower or site.links.any(link => network.owner(link) == blower) {
    fail Refusal.would_loop
  }
}

// The cell nearest the middle of a course that's neither one of its ends, a fork, nor crowded.
fn place_for_box(layout: Layout, course: [Cell]) -> Cell {
  var suitable = List<Int>()
  for at in 1..course.size - 1 {
    is_fork = layout.sites.get(course[at]) is some(site) and site.links.size > 2
    if not is_fork and not layout.is_beside_building(course[at]) { suitable.push(at) }
  }

  course[suitable.min_by(at => (2 * at + 1 - course.size).abs()) else fail Refusal.no_room_for_box]
}
