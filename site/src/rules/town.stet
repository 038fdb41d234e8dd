// The whole simulation: people post letters, the controllers work, and the city grows.
import random { Rng }
import ./city { Office }
import ./controller { Backlog }
import ./day
import ./dispatch
import ./fairness { has_had_its_turn, has_mail }
import ./hex { Cell }
import ./layout { Layout, Site }
import ./network { Network }
import ./post { Letter, Post }
import ./routes { Routes }
import ./squares { has_room, only_opens_offices, put_office }
import ./ticks
import ./works { Builder, Order, Refusal }

pub const ticks_between_openings = 30 * ticks.per_second
const ticks_between_rush_letters = ticks.per_second * 2 / 3
const ticks_to_undo = 60 * ticks.per_second

// An office takes no more letters while this many of its own are undelivered. It stops sooner for
// those that have no route, so that they leave room for mail that can move.
pub const capsules_per_office = 40
const capsules_without_route = 20

const morning_letters = 90
const journeys_remembered = 100

pub type News = delivered(number: Int, letter: Letter) | opened(office: Office)

// What Undo would go back to: the layout before the user's last order, with the offices that have
// opened since.
data Offer { layout: Layout, ordered_at: Int }

pub type Town {
  pub readonly post: Post,
  pub readonly routes: Routes,
  // The network that has been ordered, while it waits for tubes to empty.
  pub readonly plan: Network? = none,
  pub readonly offices: List<Office>,
  // When each office that has no tube opened, or lost the one that it had.
  pub readonly tubeless_since: Map<Cell, Int>,
  // What each blower's last volley was taken from.
  pub readonly served: Map<Cell, Backlog> = Map(),
  // How many ticks the latest letters took to arrive.
  pub readonly recent_journeys: List<Int> = [],
  offer: Offer? = none,
  rng: Rng,
  // The numbers of the letters that had no route when they were posted.
  routeless: ProofOnly<List<Int>> = proof_only([]),
}
  claim @routes.are_for(@post.network)
  // Those letters never take up more than 20 of an office's places.
  claim every office: Cell { places_taken(@routeless, office, @post) <= 20 }
  claim @routeless.all_distinct(number => number)
  claim every number in @routeless { number < @post.posted }
  // What Undo would go back to has every office that's open.
  claim if @offer is some(offer) {
    offer.layout.has_offices_of((@plan else @post.network).layout)
  }

// How many of these letters are from this office, and still undelivered.
spec fn places_taken(numbers: [Int], office: Cell, ledger: Post) -> Int {
  numbers.count(number => ledger.capsules.get(number)?.letter.from == office)
}

proof fn are_among_undelivered(numbers: [Int], office: Cell, ledger: Post) {
  require numbers.all_distinct(number => number)
  claim places_taken(numbers, office, ledger)
    <= ledger.capsules.count((_, capsule) => capsule.letter.from == office)

  pigeonhole(
    numbers.filter(number => ledger.capsules.get(number)?.letter.from == office),
    number => number,
    ledger.capsules.entry_list()
      .filter(entry => entry.value.letter.from == office)
      .map(entry => entry.key),
  )
}

// It has the city's first network, unless it's given one that was kept.
pub fn Town.new(seed: Int, kept: Network? = none) -> Town {
  claim if kept is some(network) { identical(result.planned(), network) }

  network = kept else city.first_network()
  Town {
    post: Post(network),
    routes: Routes(network),
    offices: city.offices_in(network),
    tubeless_since: note_tubeless(network.layout, Map(), 0),
    rng: random.new(seed),
  }
}

// A town that has been running for a little while, so that the first picture is a busy one.
pub fn Town.under_way(kept: Network? = none) -> Town {
  var town = Town(1, kept)
  for _ in 0..morning_letters { town.write(town.any_office(), town.any_office()) }
  for _ in 0..15 * ticks.per_second { town.tick() }
  town
}

pub fn Town.now(self) -> Int { @post.air.now }

// The network as it will be once every order has been carried out.
pub fn Town.planned(self) -> read Network { @plan else @post.network }

// The buildings that still stand, but that a waiting order or undo is to take out.
pub fn Town.going(self) -> Map<Cell, Site> {
  plan = @plan else return Map()
  @post.network.layout.sites.filter(
    (cell, site) => site.piece != :tube and plan.layout.piece(cell) != site.piece
  )
}

// Only the user's order puts Undo on offer.
pub fn Town.order(edit self, order: Order, builder: Builder = :user) {
  claim if fails { identical(self, old self) } else { @waits_only_if_it_must() }
  claim if succeeds {
    identical(@planned(), works.carry_out((old self).planned(), order, builder: builder))
  }

  claim @post.is_rebuilt_from(old @post)
  claim if succeeds and builder == :user {
    identical(@offer, some(Offer { layout: (old self).planned().layout, ordered_at: @now() }))
  } else {
    identical(@offer, old @offer)
  }

  // A dig at a building that stands is a dig of that building, and never of what's to replace it.
  claim if succeeds and order is :dig(cell) and (old @post).network.layout.is_building(cell) {
    (old self).planned().layout.piece(cell) == (old @post).network.layout.piece(cell)
  }

  if order is :dig(cell) and @going().has(cell) { fail Refusal.already_going }
  ordered = works.carry_out(@planned(), order, builder: builder)
  if builder == :user {
    @offer = Offer { layout: @planned().layout, ordered_at: @now() }
  }

  @plan = ordered
  @try_to_build()
}

pub fn Town.can_undo(self) -> Bool { @offer is not none }

// Takes back the user's last order, and the engineer's work since. Like an order, that waits for
// any volley in a path that it changes. Returns false if there's nothing to take back.
pub fn Town.undo(edit self) -> Bool {
  claim result == (old self).can_undo() and not @can_undo()
  claim match old @offer {
    some(offer) => identical(@planned().layout, offer.layout) and @waits_only_if_it_must()
    none => identical(self, old self)
  }

  // It closes no office, turns back no clock and loses no capsule.
  claim @planned().layout.has_offices_of((old self).planned().layout)
  claim @post.is_rebuilt_from(old @post)

  offer = @offer.take() else return false
  @plan = Network(offer.layout)
  @try_to_build()
  true
}

fn Town.try_to_build(edit self) {
  claim @waits_only_if_it_must() and identical(@planned(), (old self).planned())
  claim @post.is_rebuilt_from(old @post) and identical(@offer, old @offer)

  if @plan is some(plan) and @post.rebuild(plan) {
    @routes = Routes(@post.network)
    @offices = city.offices_in(@post.network)
    @tubeless_since = note_tubeless(@post.network.layout, @tubeless_since, @now())
    @plan = none
  }
}

fn note_tubeless(built: Layout, earlier: Map<Cell, Int>, now: Int) -> Map<Cell, Int> {
  offices = built.sites.keys().filter(cell => built.lacks_tube(cell))
  Map.of(offices, cell => (cell, earlier.get(cell) else now))
}

spec fn Town.waits_only_if_it_must(self) -> Bool {
  if @plan is some(plan) { @post.is_in_the_way_of(plan) }
}

pub fn Town.tick(edit self) -> ignorable List<News> {
  claim @post.is_one_tick_after(old @post) and @waits_only_if_it_must()

  // No capsule loses its seat, its building or its wait, so one that's passed over does fall
  // overdue.
  claim @post.has_moved_on_from(old @post)

  // No order is forgotten.
  claim only_opens_offices((old self).planned().layout, @planned().layout)

  // Undo stays on offer for 60 seconds, and all that changes in it is that offices open.
  claim @can_undo() == (old @offer is some(was) and @now() - was.ordered_at < 60 * ticks.per_second)
  claim @offer_only_gains_offices_since(old self)

  // Only the controllers start a volley, so each one is fair.
  claim never uses Post.blow except [Town.run_controllers]

  // No blower is left idle with mail, unless an order is waiting to change one of its paths.
  claim every blower: Cell {
    if has_mail(@post, blower, @routes) { @post.air.volleys.has(blower) or @loses_a_path(blower) }
  }

  @write_letters()
  var news = @deliver()
  if @offer is some(offer) and @now() - offer.ordered_at >= ticks_to_undo { @offer = none }
  if @now() % ticks_between_openings == 0 and @open_office() is some(office) {
    news.push(:opened(office))
  }

  @try_to_build()
  @run_controllers()
  news
}

fn Town.deliver(edit self) -> List<News> {
  claim @post.is_one_tick_after(old @post) and identical(@planned(), (old self).planned())
  claim identical(@offer, old @offer)
  claim every number, capsule in @post.capsules {
    (old @post).capsules.get(number) is some(was)
      and capsule.place == was.next_place((old @post).air)
  }

  var news = List<News>()
  for number, capsule in @post.tick() {
    @recent_journeys.push(@now() - capsule.letter.posted_at)
    if @recent_journeys.size > journeys_remembered { _ = @recent_journeys.remove(0) }
    news.push(:delivered(number, capsule.letter))
  }

  news
}

// A blower starts nothing new while a plan waits to change one of its paths.
fn Town.run_controllers(edit self) {
  claim every blower: Cell {
    has_had_its_turn(blower, not @loses_a_path(blower), old @post, @post, @routes)
  }

  // No volley starts in a path that an order would change, so none can put that order off.
  claim every blower, running in @post.air.volleys {
    (old @post).air.volleys.has(blower) or @planned().paths.has(running.leg.path)
  }

  claim if (old self).waits_only_if_it_must() { @waits_only_if_it_must() }
  claim @post.has_only_boarded_since(old @post)
  claim identical(@plan, old @plan) and identical(@routes, old @routes)
  claim identical(@offer, old @offer)

  free = @post.network.layout.blowers().filter(blower => not @is_held(blower))
  prove every blower: Cell {
    if has_mail(@post, blower, @routes) { free.has(blower) == not @loses_a_path(blower) }
  }

  dispatch.serve_each(edit @post, @routes, free, edit @served)
  prove every blower, running in (old @post).air.volleys {
    @post.air.volleys.get(blower) == running
  }

  prove every number, capsule in (old @post).capsules {
    @post.capsules.get(number)?.letter == capsule.letter
  }
}

spec fn Town.loses_a_path(self, blower: Cell) -> Bool {
  any way in @post.network.paths { way.blower() == blower and not @planned().paths.has(way) }
}

fn Town.is_held(self, blower: Cell) -> Bool {
  claim result == @loses_a_path(blower)

  plan = @plan else return false
  @post.network.paths.any(way => way.blower() == blower and not plan.paths.has(way))
}

fn Town.write_letters(edit self) {
  claim @post.has_only_taken_letters_since(old @post) and identical(@plan, old @plan)
  claim identical(@offer, old @offer)

  // The mail grows with the city, but more slowly, so that eight blowers can cope with it.
  letters_a_minute = 108 + @offices.size * 6
  if @rng.below(60 * ticks.per_second) < letters_a_minute { @write(@any_office(), @any_office()) }
  if day.rush(@now()) is some(rush) and @rng.below(ticks_between_rush_letters) == 0 {
    (busy, other) = (rush.office.cell(), @any_office())
    if rush.is_outgoing { @write(busy, other) } else { @write(other, busy) }
  }
}

fn Town.any_office(edit self) -> Cell { @offices[@rng.below(@offices.size)].cell() }

// Nobody writes to an office that has no tube, though letters pile up there in the hope of one.
fn Town.write(edit self, from: Cell, to: Cell) {
  if not @post.network.layout.lacks_tube(to) { _ = @send(from, to) }
}

// Returns the capsule's number, or none if the office won't take the letter.
pub fn Town.send(edit self, from: Cell, to: Cell) -> Int? {
  spec layout = (old @post).network.layout
  spec has_route = (old @routes).next_leg(from, to) is not none
  claim (result is not none)
    == (from != to
      and layout.piece(from) == :office
      and layout.piece(to) == :office
      and (old @post).capsules.count((_, capsule) => capsule.letter.from == from)
        < if has_route { 40 } else { 20 })
  claim if result is some(number) {
    @post.capsules.get(number)?.letter == Letter { from, to, posted_at: @now() }
  }

  claim if result is some(number) { @routeless.has(number) == not has_route }
  claim @post.posted == (old @post).posted + Int(result is not none)
  claim @post.has_only_taken_letters_since(old @post) and identical(@plan, old @plan)
  claim identical(@offer, old @offer)

  undelivered = @post.capsules.count((_, capsule) => capsule.letter.from == from)
  are_open = [from, to].all(cell => @post.network.layout.piece(cell) == :office)
  limit = if @has_route(from, to) { capsules_per_office } else { capsules_without_route }
  if from == to or not are_open or undelivered >= limit { return none }
  proof are_among_undelivered(@routeless, from, @post)
  number = @post.send(from, to)
  prove every office: Cell {
    places_taken(@routeless, office, @post) == places_taken(@routeless, office, old @post)
  }

  @routeless = proof_only(if has_route { @routeless } else { @routeless + [number] })
  number
}

// Whether the tubes that stand lead from a building to an office.
pub fn Town.has_route(self, from: Cell, to: Cell) -> Bool { @routes.next_leg(from, to) is not none }

// Sends a letter to each other office that has a tube, and returns how many were taken.
pub fn Town.send_mailbag(edit self, from: Cell) -> Int {
  claim @post.has_only_taken_letters_since(old @post) and identical(@plan, old @plan)
  claim identical(@offer, old @offer)

  before = @post.posted
  for office in copy @offices { @write(from, office.cell()) }
  @post.posted - before
}

// An office can't open while something else stands on its site, so the next one goes first. No
// office ever closes, so it also needs room in the layout that Undo would go back to.
fn Town.open_office(edit self) -> Office? {
  claim identical(@post, old @post)
  claim @can_undo() == (old self).can_undo() and @offer_only_gains_offices_since(old self)
  claim only_opens_offices((old self).planned().layout, @planned().layout)

  var layout = @planned().layout
  office = try Office.all.first_where(office => {
    has_room(layout, office) and (@offer.map(offer => has_room(offer.layout, office)) else true)
  })

  put_office(edit layout, office)
  if edit @offer is some(offer) { put_office(edit offer.layout, office) }
  @plan = Network(layout)
  office
}

// The layout that Undo would go back to has only changed where an office has really opened.
spec fn Town.offer_only_gains_offices_since(self, before: Town) -> Bool {
  if @offer is some(offer) {
    before.offer is some(was)
      and offer.ordered_at == was.ordered_at
      and only_opens_offices(was.layout, offer.layout)
      and every cell: Cell {
        offer.layout.piece(cell) == was.layout.piece(cell)
          or @planned().layout.piece(cell) == :office
      }
  }
}
