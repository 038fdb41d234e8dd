// The city engineer, who looks after the network for someone who would rather watch.
import ./city { Office }
import ./dispatch
import ./hex { Cell }
import ./network { Network }
import ./squares { has_room }
import ./ticks
import ./town { Town }
import ./works { Order }

pub const ticks_between_visits = 5 * ticks.per_second

// The engineer leaves a new office for this long after its first letter, to give the user a turn.
const patience = 15 * ticks.per_second

// An office's letters may all be elsewhere, or never written, so none is left for longer than this.
const longest_without_tube = 40 * ticks.per_second

// A territory is split once it has more paths than the most, if both halves would have the fewest.
const most_paths = 6
const fewest_paths = 4

// Two territories that have a route between them are only joined across a gap as narrow as this.
const longest_shortcut: F32 = 9

// A gap has to be wider than this to have room for a transfer box.
const gap_for_box: F32 = 2.5

// Workloads are counted in cells. A path costs this much more than its length, for the time that a
// volley takes to start and to finish.
const workload_per_path = 8

// In choosing an office's blower, each cell of new tube weighs as much as this much workload.
const workload_per_new_cell = 9

pub data Job { order: Order, summary: Text }

// Each office that could have opened before an order still can after it.
spec fn leaves_room(network: Network, order: Order) -> Bool {
  if works.carry_out(network, order, builder: :engineer) returns after {
    every office: Office {
      if has_room(network.layout, office) { has_room(after.layout, office) }
    }
  }
}

// Call this after each tick. It returns the job that was done, if a visit was due and found one.
pub fn visit(edit town: Town) -> ignorable Job? {
  if town.now() % ticks_between_visits == 0 { do_job(edit town) } else { none }
}

pub fn do_job(edit town: Town) -> ignorable Job? {
  claim every office: Office {
    if has_room((old town).planned().layout, office) { has_room(town.planned().layout, office) }
  }

  job = try advise(town)
  town.order(job.order, builder: :engineer)
  job
}

pub fn advise(town: Town) -> Job? {
  claim if result is some(job) { leaves_room(town.planned(), job.order) }

  if town.plan is not none { return none }
  connect_office(town)
    else relieve_blower(town)
    else join_territories(town)
    else end_isolation(town)
}

// A short tube is best, but a longer one is worth laying to reach a blower that has less to do.
fn connect_office(town: Town) -> Job? {
  claim if result is some(job) { leaves_room(town.post.network, job.order) }

  network = town.post.network
  for office in town.offices {
    if not network.layout.lacks_tube(office.cell()) or not is_impatient(town, office) { continue }
    offers = network.layout.blowers().filter_map(blower => {
      start = tubes_of(network, blower)
          .min_by(cell => hex.distance(cell, office.cell()) + hex.distance(cell, blower) / 2)
        else blower
      after = try outcome_unless_dropped(network, :lay(start, office.cell()))
      (
        workload(after, blower) + workload_per_new_cell * (after.feeds.size - network.feeds.size),
        start,
      )
    })

    // If all of those are blocked, any tube will do.
    from = offers.min().map(((_, start)) => start)
      else start_of_tube(network, network.open_tubes() + network.layout.blowers(), office.cell())
      else continue
    return Job {
      order: :lay(from, office.cell()),
      summary: "The engineer has laid a tube to {office.title}.",
    }
  }

  none
}

fn is_impatient(town: Town, office: Office) -> Bool {
  if town.now() - town.tubeless_since[office.cell()] >= longest_without_tube { return true }
  town.post.capsules.any((_, capsule) => {
    capsule.place is :waiting(cell, since)
      and cell == office.cell()
      and town.now() - since >= patience
  })
}

// Splits a territory that's large and running late, as evenly as it can be split.
fn relieve_blower(town: Town) -> Job? {
  claim if result is some(job) { leaves_room(town.post.network, job.order) }

  network = town.post.network

  // Two blowers for each seven offices makes them last, and leaves one of the eight for the user.
  if network.layout.blowers().size >= town.offices.size * 2 / 7 { return none }
  for blower in network.layout.blowers() {
    is_late =
      dispatch.queues(town.post, town.routes, blower).any(queue => queue.backlog().is_overdue())
    if not is_late or path_count(network, blower) <= most_paths { continue }
    splits = tubes_of(network, blower).filter_map(cell => {
      after = try outcome_unless_dropped(network, :split(cell))
      if min(path_count(after, blower), path_count(after, cell)) < fewest_paths { return none }
      (max(workload(after, blower), workload(after, cell)), cell)
    })

    (_, best) = splits.min() else continue
    return Job {
      order: :split(best),
      summary: "The engineer has split {title(network, blower)}'s territory.",
    }
  }

  none
}

fn path_count(network: Network, blower: Cell) -> Int {
  network.paths.count(way => way.blower() == blower)
}

// Roughly how long a blower takes to serve each of its paths once, in cells.
fn workload(network: Network, blower: Cell) -> Int {
  network.paths.sum(way => if way.blower() == blower {
    way.cells.size + workload_per_path
  } else {
    0
  })
}

// Adds a transfer box where two territories come close, or where no route leads between them.
fn join_territories(town: Town) -> Job? {
  claim if result is some(job) { leaves_room(town.post.network, job.order) }

  network = town.post.network
  blowers = network.layout.blowers()
  for at, one in blowers {
    for other in blowers[at + 1..] {
      if share_a_box(network, one, other) { continue }
      (from, to) = narrowest_gap(network, one, other) else continue
      if hex.distance(from, to) > longest_shortcut and are_connected(town, one, other) { continue }
      after = outcome_unless_dropped(network, :lay(from, to)) else continue
      if F32(after.feeds.size - network.feeds.size) > hex.distance(from, to) * 2 { continue }
      return joining(network, from, to)
    }
  }

  none
}

fn joining(network: Network, from: Cell, to: Cell) -> Job {
  Job {
    order: :lay(from, to),
    summary: "The engineer has joined {title(network, from)} to {title(network, to)}.",
  }
}

// Letters for an office that they can't reach would in time half fill every other. So where no
// tidy tube has joined its territory to the rest, any will do, from the smallest such island first.
fn end_isolation(town: Town) -> Job? {
  claim if result is some(job) { leaves_room(town.post.network, job.order) }

  network = town.post.network
  blowers = network.layout.blowers()
  offices_with_tubes = town.offices.count(office => not network.layout.lacks_tube(office.cell()))
  for one in blowers.sorted_by(blower => offices_reached(town, blower)) {
    if not (0 < offices_reached(town, one) < offices_with_tubes) { continue }
    far_side = blowers
      .filter(other => not are_connected(town, one, other))
      .flat_map(other => territory(network, other))
    for to in territory(network, one).sorted_by(cell => distance_to(far_side, cell)) {
      if start_of_tube(network, far_side, to) is some(from) { return joining(network, from, to) }
    }
  }

  none
}

fn distance_to(cells: [Cell], to: Cell) -> F32 {
  cells.map(from => hex.distance(from, to)).min() else panic("there are no cells")
}

fn offices_reached(town: Town, blower: Cell) -> Int {
  town.offices.count(office => town.routes.next_leg(blower, office.cell()) is not none)
}

// The best of `starts` to lay a tube from. The nearest may leave no room for a transfer box.
fn start_of_tube(network: Network, starts: [Cell], to: Cell) -> Cell? {
  claim if result is some(from) { leaves_room(network, :lay(from, to)) }

  var tried = Set<Cell>()
  loop {
    untried = starts.filter(start => not tried.has(start))
    course = try works.find_course(network, untried, to, :engineer)
    if outcome_unless_dropped(network, :lay(course[0], to)) is not none { return course[0] }
    tried.add(course[0])
  }
}

fn share_a_box(network: Network, one: Cell, other: Cell) -> Bool {
  network.paths.any(way => way.blower() == one and network.blowers_at(way.stop()).has(other))
}

fn are_connected(town: Town, one: Cell, other: Cell) -> Bool {
  town.offices.any(
    office => [one, other].all(blower => town.routes.next_leg(blower, office.cell()) is not none)
  )
}

// The nearest two tubes that have room for a transfer box between them.
fn narrowest_gap(network: Network, one: Cell, other: Cell) -> (Cell, Cell)? {
  far_side = tubes_of(network, other)
  gaps = tubes_of(network, one).flat_map(from => far_side.map(to => (from, to)))
  gaps
    .filter(((from, to)) => hex.distance(from, to) > gap_for_box)
    .min_by(((from, to)) => hex.distance(from, to))
}

fn territory(network: Network, blower: Cell) -> List<Cell> {
  network.open_tubes().filter(cell => network.owner(cell) == blower) + [blower]
}

// Those of a blower's tubes that have room to be worked on.
fn tubes_of(network: Network, blower: Cell) -> List<Cell> {
  network.open_tubes().filter(
    cell => network.owner(cell) == blower
      and not network.layout.is_beside_building(cell)
      and not squares.is_near(cell)
  )
}

// What a job would make. It's dropped if its order is refused, or would crowd an office's square.
fn outcome_unless_dropped(network: Network, order: Order) -> Network? {
  claim if result is not none { leaves_room(network, order) }

  after = works.carry_out(network, order, builder: :engineer) catch _ { return none }
  if Office.all.any(office => squares.crowds(network.layout, after.layout, office)) { return none }
  after
}

fn title(network: Network, cell: Cell) -> Text {
  network.livery(cell)?.title else panic("that's in no territory")
}
