// The ledger of capsules. Other modules can only change it through these methods, so no controller
// and no rebuilding can lose one.
import ./air { Air }
import ./controller
import ./hex { Cell }
import ./network { Network }
import ./path { Leg }
import ./volley { Seat }

pub type Place = waiting(at: Cell, since: Int) | riding(blower: Cell, seat: Seat)

pub data Letter { from: Cell, to: Cell, posted_at: Int }

pub data Capsule { letter: Letter, place: Place }

pub fn Capsule.is_overdue(self, now: Int) -> Bool {
  @place is :waiting(_, since) and now - since >= controller.overdue_after
}

// Each capsule's key is its number, which is how many were posted before it.
pub type Post {
  pub readonly network: Network,
  pub readonly air: Air,
  pub readonly capsules: Map<Int, Capsule> = Map(),
  pub readonly posted: Int = 0,
  pub readonly delivered: Int = 0,
}
  claim @posted == @capsules.size + @delivered
  claim every number, _ in @capsules { number < @posted }
  // Each capsule is in a building that stands, or has a seat in a volley that's under way.
  claim every _, capsule in @capsules { capsule.is_somewhere(@network, @air) }
  claim every _, capsule in @capsules { capsule.letter.is_between_offices(@network) }
  // Each volley is in tubes that exist.
  claim every _, running in @air.volleys { @network.paths.has(running.leg.path) }

spec fn Capsule.is_somewhere(self, network: Network, air: Air) -> Bool {
  match @place {
    :waiting(cell, _) => network.layout.is_building(cell)
    :riding(blower, seat) => air.volleys.get(blower) is some(running)
      and 0 <= seat < running.size
      and air.now < running.arrival(seat)
  }
}

fn Letter.is_between_offices(self, network: Network) -> Bool {
  network.layout.piece(@from) == :office and network.layout.piece(@to) == :office and @from != @to
}

pub fn Post.new(take network: Network) -> Post { Post { network, air: Air() } }

// Hands a capsule in at one office for another, and returns its number.
pub fn Post.send(edit self, from: Cell, to: Cell) -> ignorable Int {
  require Letter { from, to, posted_at: @air.now }.is_between_offices(@network)
  claim @capsules.get(result)?.letter == Letter { from, to, posted_at: @air.now }
  claim every number, capsule in old @capsules { @capsules.get(number) == capsule }

  letter = Letter { from, to, posted_at: @air.now }
  @capsules[@posted] = Capsule { letter, place: :waiting(from, @air.now) }
  @posted += 1
  @posted - 1
}

// Blows these capsules along a leg as one volley, unless the way isn't clear.
pub fn Post.blow(edit self, leg: Leg, numbers: [Int]) -> ignorable Bool {
  require 1 <= numbers.size <= volley.most_seats and @network.paths.has(leg.path)
  require numbers.all(number => @is_waiting_at(number, leg.start()))
  claim result == old @air.is_clear(leg.path)
  claim every number, capsule in old @capsules { @capsules.get(number)?.letter == capsule.letter }

  if not @air.launch(leg, numbers.size) { return false }
  for number, edit capsule in @capsules {
    if numbers.find(number) is some(seat) { capsule.place = :riding(leg.path.blower(), seat) }
  }

  true
}

fn Post.is_waiting_at(self, number: Int, cell: Cell) -> Bool {
  @capsules.get(number)?.place is some(:waiting(here, _)) and here == cell
}

// Lets one tick pass, and returns the capsules that it delivers.
pub fn Post.tick(edit self) -> ignorable Map<Int, Capsule> {
  // A capsule only leaves the ledger by coming out of a tube at the office on its letter.
  claim every number, capsule in old @capsules {
    if capsule.lands_at(old @air) == capsule.letter.to {
      result.has(number) and not @capsules.has(number)
    } else {
      @capsules.get(number)?.letter == capsule.letter
    }
  }

  delivered = @capsules.filter((_, capsule) => capsule.lands_at(@air) == capsule.letter.to)
  before = @capsules.size
  @capsules.retain((number, _) => not delivered.has(number))
  @delivered += before - @capsules.size
  for _, edit capsule in @capsules {
    if capsule.lands_at(@air) is some(cell) { capsule.place = :waiting(cell, @air.now + 1) }
  }

  @air.tick()
  delivered
}

// The building that a capsule reaches in the coming tick, if any.
fn Capsule.lands_at(self, air: Air) -> Cell? {
  // It's one tick from the end of its path that the air is moving toward.
  claim if result is some(cell) {
    @place is :riding(blower, seat)
      and air.volleys.get(blower) is some(running)
      and match running.leg.flow {
        :push => cell == running.leg.path.stop()
          and running.distance(seat, air.now) == running.duration() - 1
        :pull => cell == blower and running.distance(seat, air.now) == 1
      }
  }

  :riding(blower, seat) = @place else return none
  running = try air.volleys.get(blower)
  if running.arrival(seat) - 1 == air.now { running.leg.end() } else { none }
}

// Changes over to another network, unless that would take a tube from under a volley, or close an
// office that a letter names. Capsules in a building that's gone are carried back to their senders.
pub fn Post.rebuild(edit self, network: Network) -> Bool {
  claim result == old @can_change_to(network)
  claim if result { identical(@network, network) } else { identical(self, old self) }
  claim identical(@air, old @air)
  claim every number, capsule in old @capsules { @capsules.get(number)?.letter == capsule.letter }

  if not @can_change_to(network) { return false }
  @network = network
  for _, edit capsule in @capsules {
    if capsule.place is :waiting(cell, since) and not network.layout.is_building(cell) {
      capsule.place = :waiting(capsule.letter.from, since)
    }
  }

  true
}

fn Post.can_change_to(self, network: Network) -> Bool {
  @air.volleys.all((_, running) => network.paths.has(running.leg.path))
    and @capsules.all((_, capsule) => capsule.letter.is_between_offices(network))
}
