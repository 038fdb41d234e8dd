// The ledger of capsules. Other modules can only change it through these methods, so no controller
// and no rebuilding can lose one.
import ./air { Air }
import ./controller
import ./hex { Cell }
import ./network { Network }
import ./path { Leg }
import ./ticks
import ./volley { Seat, Volley }

pub type Place = waiting(at: Cell, since: Int) | riding(blower: Cell, seat: Seat)

pub data Letter { from: Cell, to: Cell, posted_at: Int }

pub data Capsule { letter: Letter, place: Place }

pub fn Capsule.is_overdue(self, now: Int) -> Bool {
  claim result == (@place is :waiting(_, since) and now - since >= 25 * ticks.per_second)

  @place is :waiting(_, since) and now - since >= controller.overdue_after
}

// Each capsule's key is its number, which is how many were posted before it.
pub type Post {
  pub readonly network: Network,
  pub readonly air: Air,
  pub readonly capsules: Map<Int, Capsule> = Map(),
  pub readonly posted: Int = 0,
  pub readonly delivered: Int = 0,
}
  claim @posted == @capsules.size + @delivered
  claim every number, _ in @capsules { number < @posted }
  // Each capsule is in a building that stands, or has a seat in a volley that's under way. None is
  // left waiting at the office that it's for.
  claim every _, capsule in @capsules { capsule.is_somewhere(@network, @air) }
  claim every _, capsule in @capsules { capsule.letter.is_between_offices(@network) }
  // No two capsules have the same seat.
  claim every one, a in @capsules {
    every other, b in @capsules {
      one == other or a.place is :waiting(_, _) or a.place != b.place
    }
  }
  // Each volley is in tubes that exist.
  claim every _, running in @air.volleys { @network.paths.has(running.leg.path) }

spec fn Capsule.is_somewhere(self, network: Network, air: Air) -> Bool {
  match @place {
    :waiting(cell, since) =>
      network.layout.is_building(cell) and cell != @letter.to and since <= air.now
    :riding(blower, seat) => air.volleys.get(blower) is some(running)
      and 0 <= seat < running.size
      and air.now < running.arrival(seat)
  }
}

fn Letter.is_between_offices(self, network: Network) -> Bool {
  network.layout.piece(@from) == :office and network.layout.piece(@to) == :office and @from != @to
}

// No capsule has come or gone, and each has the letter that it had.
pub spec fn Post.has_same_letters_as(self, before: Post) -> Bool {
  @posted == before.posted and @delivered == before.delivered and every number: Int {
    @capsules.get(number)?.letter == before.capsules.get(number)?.letter
  }
}

// Letters may have been handed in since `before`, and nothing else has happened.
pub spec fn Post.has_only_taken_letters_since(self, before: Post) -> Bool {
  identical(@network, before.network)
    and identical(@air, before.air)
    and @delivered == before.delivered
    and every number, capsule in before.capsules { @capsules.get(number) == capsule }
}

// No time has passed since `before`, and each capsule is as it was unless it has been given a seat.
pub spec fn Post.has_only_boarded_since(self, before: Post) -> Bool {
  @has_same_letters_as(before)
    and @capsules.keys() == before.capsules.keys()
    and identical(@network, before.network)
    and @air.now == before.air.now
    and every number, capsule in @capsules {
      before.capsules.get(number) is some(was)
        and (capsule == was or (was.place is :waiting(_, _) and capsule.place is :riding(_, _)))
    }
}

// And no blower but this one has started a volley.
pub spec fn Post.has_only_blown(self, blower: Cell, before: Post) -> Bool {
  @has_only_boarded_since(before) and every other: Cell {
    other == blower or @air.volleys.get(other) == before.air.volleys.get(other)
  }
}

pub fn Post.new(take network: Network) -> Post {
  claim identical(result.network, network) and result.posted == 0 and result.capsules.is_empty()

  Post { network, air: Air() }
}

// Hands a capsule in at one office for another, and returns its number.
pub fn Post.send(edit self, from: Cell, to: Cell) -> ignorable Int {
  require Letter { from, to, posted_at: @air.now }.is_between_offices(@network)
  claim result == old @posted and @posted == old @posted + 1 and @delivered == old @delivered
  claim @capsules.get(result)
    == Capsule { letter: Letter { from, to, posted_at: @air.now }, place: :waiting(from, @air.now) }
  claim every number: Int {
    number == result or @capsules.get(number) == (old @capsules).get(number)
  }

  claim identical(@network, old @network) and identical(@air, old @air)

  letter = Letter { from, to, posted_at: @air.now }
  @capsules[@posted] = Capsule { letter, place: :waiting(from, @air.now) }
  @posted += 1
  @posted - 1
}

// Blows these capsules along a leg as one volley, unless the way isn't clear.
pub fn Post.blow(edit self, leg: Leg, numbers: [Int]) -> ignorable Bool {
  require 1 <= numbers.size <= volley.most_seats and @network.paths.has(leg.path)
  require numbers.all(number => @is_waiting_at(number, leg.start()))
  require numbers.all(number => numbers.count(other => other == number) == 1)
  claim result == old @air.is_clear(leg.path)
  claim @has_only_blown(leg.path.blower(), old self)
  claim if not result { identical(self, old self) }

  // Those that are named get a seat each, in order, and the rest keep their place and their wait.
  claim if result {
    every seat, number in numbers {
      @capsules.get(number)?.place == :riding(leg.path.blower(), seat)
    }
  }

  claim every number: Int {
    numbers.has(number) or @capsules.get(number) == (old @capsules).get(number)
  }

  claim if result {
    @air.volleys.get(leg.path.blower())
      == Volley { leg, size: numbers.size, leaves_at: @air.now + air.ticks_to_turn }
  }

  if not @air.launch(leg, numbers.size) { return false }
  prove every _, capsule in @capsules {
    if capsule.place is :riding(blower, _) { blower != leg.path.blower() }
  }

  for number, edit capsule in @capsules {
    if numbers.find(number) is some(seat) { capsule.place = :riding(leg.path.blower(), seat) }
  }

  prove every number, capsule in @capsules {
    if capsule.place is :riding(blower, seat) and blower == leg.path.blower() {
      seat < numbers.size and numbers[seat] == number
    } else {
      (old @capsules).get(number) == capsule
    }
  }

  true
}

fn Post.is_waiting_at(self, number: Int, cell: Cell) -> Bool {
  @capsules.get(number)?.place is some(:waiting(here, _)) and here == cell
}

// Lets one tick pass, and returns the capsules that it delivers.
pub fn Post.tick(edit self) -> ignorable Map<Int, Capsule> {
  // A capsule only leaves the ledger by coming out of a tube at the office on its letter.
  claim every number, capsule in old @capsules {
    if capsule.lands_at(old @air) == capsule.letter.to {
      result.has(number) and not @capsules.has(number)
    } else {
      @capsules.get(number)?.letter == capsule.letter
    }
  }

  claim @is_one_tick_after(old self)

  // Each of the others is in its next place, and no capsule is made up.
  claim every number, capsule in @capsules {
    (old @capsules).get(number) is some(was) and capsule.place == was.next_place(old @air)
  }

  claim every number, capsule in result {
    (old @capsules).get(number) == capsule
      and capsule.next_place(old @air) == :waiting(capsule.letter.to, @air.now)
      and not @capsules.has(number)
  }

  claim @posted == old @posted
  claim identical(@network, old @network) and identical(@air.switches, old @air.switches)
  claim every blower, running in @air.volleys { (old @air.volleys).get(blower) == running }

  delivered = @capsules.filter((_, capsule) => capsule.lands_at(@air) == capsule.letter.to)
  before = @capsules.size
  @capsules.retain((number, _) => not delivered.has(number))
  @delivered += before - @capsules.size
  for _, edit capsule in @capsules {
    if capsule.lands_at(@air) is some(cell) { capsule.place = :waiting(cell, @air.now + 1) }
  }

  prove every number, capsule in @capsules {
    (old @capsules).get(number) is some(was)
      and capsule.letter == was.letter
      and capsule.place == was.next_place(@air)
      and was.lands_at(@air) != was.letter.to
  }

  @air.tick()
  prove every number, capsule in @capsules { capsule.is_somewhere(@network, @air) } by {
    proof stays_somewhere((old @capsules)[number], capsule, old self, @air)
  }

  delivered
}

proof fn stays_somewhere(was: Capsule, capsule: Capsule, before: Post, air: Air) {
  require was.is_somewhere(before.network, before.air) and was.lands_at(before.air) != was.letter.to
  require capsule.letter == was.letter and capsule.place == was.next_place(before.air)
  require air.now == before.air.now + 1
  require every blower, running in before.air.volleys {
    if air.now < running.ends_at() { air.volleys.get(blower) == running }
  }

  claim capsule.is_somewhere(before.network, air)
}

// Each capsule from `before` is still in the ledger, unless it has just come out of a tube at the
// office on its letter.
pub spec fn Post.is_one_tick_after(self, before: Post) -> Bool {
  @air.now == before.air.now + 1 and every number, capsule in before.capsules {
    if capsule.next_place(before.air) == :waiting(capsule.letter.to, @air.now) {
      not @capsules.has(number)
    } else {
      @capsules.get(number)?.letter == capsule.letter
    }
  }
}

// Each capsule from `before` that's still in the ledger is in its next place, unless it has just
// been given a seat, or carried back with its wait from a building that's gone.
pub spec fn Post.has_moved_on_from(self, before: Post) -> Bool {
  every number, was in before.capsules {
    if @capsules.get(number) is some(capsule) {
      match was.next_place(before.air) {
        :riding(blower, seat) => capsule.place == :riding(blower, seat)
        :waiting(cell, since) => capsule.place is :riding(_, _)
          or capsule.place == :waiting(
            if @network.layout.is_building(cell) { cell } else { was.letter.from },
            since,
          )
      }
    }
  }
}

// A capsule whose ride ends in the coming tick begins a new wait, at the end of the path that the
// air is moving toward. Any other keeps its seat, or its building and its wait.
pub spec fn Capsule.next_place(self, air: Air) -> Place {
  :riding(blower, seat) = @place else return @place
  running = air.volleys.get(blower) else return @place
  if air.now + 1 < running.arrival(seat) { return @place }
  cells = running.leg.path.cells
  :waiting(if running.leg.flow == :push { cells[cells.size - 1] } else { cells[0] }, air.now + 1)
}

// The building that a capsule reaches in the coming tick, if any.
fn Capsule.lands_at(self, air: Air) -> Cell? {
  // It's one tick from the end of its path that the air is moving toward.
  claim if result is some(cell) {
    @place is :riding(blower, seat)
      and air.volleys.get(blower) is some(running)
      and match running.leg.flow {
        :push => cell == running.leg.path.stop()
          and running.distance(seat, air.now) == running.duration() - 1
        :pull => cell == blower and running.distance(seat, air.now) == 1
      }
  }

  :riding(blower, seat) = @place else return none
  running = try air.volleys.get(blower)
  if running.arrival(seat) - 1 == air.now { running.leg.end() } else { none }
}

// Changes over to another network, unless that would take a tube from under a volley, or close an
// office that a letter names. Capsules in a building that's gone are carried back to their senders.
pub fn Post.rebuild(edit self, network: Network) -> Bool {
  claim result == not (old self).is_in_the_way_of(network)
  claim if result { identical(@network, network) } else { identical(self, old self) }
  claim @is_rebuilt_from(old self)

  if not @can_change_to(network) { return false }
  @network = network
  for _, edit capsule in @capsules {
    if capsule.place is :waiting(cell, since) and not network.layout.is_building(cell) {
      capsule.place = :waiting(capsule.letter.from, since)
    }
  }

  true
}

pub spec fn Post.is_in_the_way_of(self, network: Network) -> Bool {
  (any _, running in @air.volleys { not network.paths.has(running.leg.path) })
    or any _, capsule in @capsules {
      network.layout.piece(capsule.letter.from) != :office
        or network.layout.piece(capsule.letter.to) != :office
    }
}

// A capsule has only been moved if its building is gone, and even then it has kept its wait.
pub spec fn Post.is_rebuilt_from(self, before: Post) -> Bool {
  @has_same_letters_as(before)
    and identical(@air, before.air)
    and every number, capsule in before.capsules {
      if capsule.place is :waiting(cell, since) and not @network.layout.is_building(cell) {
        @capsules.get(number)?.place == :waiting(capsule.letter.from, since)
      } else {
        @capsules.get(number) == capsule
      }
    }
}

fn Post.can_change_to(self, network: Network) -> Bool {
  @air.volleys.all((_, running) => network.paths.has(running.leg.path))
    and @capsules.all((_, capsule) => capsule.letter.is_between_offices(network))
}

// Two capsules whose paths have a tube or a blower in common are in one volley and five ticks or
// more apart, and their path has that tube just once. So they can't run into each other. The two
// tubes of a crossing are in one cell, but at different spots.
pub proof fn capsules_never_collide(post: Post, one: Int, other: Int, here: Size, there: Size) {
  require one != other and post.capsules.has(one) and post.capsules.has(other)

  spec built = post.network.layout
  claim if post.capsules[one].place is :riding(blower, seat)
      and post.capsules[other].place is :riding(other_blower, other_seat)
      and post.air.volleys.get(blower) is some(a)
      and post.air.volleys.get(other_blower) is some(b)
      and here < a.leg.path.cells.size - 1
      and there < b.leg.path.cells.size
      and built.spot(a.leg.path.inlet(here)) == built.spot(b.leg.path.inlet(there)) {
    a == b
      and here == there
      and (a.distance(seat, post.air.now) - b.distance(other_seat, post.air.now)).abs() >= 5
  }
}
