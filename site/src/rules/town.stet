// The whole simulation. This file has the town and its tick. Its parts, in town/, have the orders
// and Undo, the letters that people write, and the opening of offices.
//
// The claims write out README.md's figures, such as 20 letters and 60 seconds, where the code has
// constants. Keep them apart: a claim that used the constant would still be proved after a slip in
// it.
import random { Rng }
import ./city { Office }
import ./controller { Backlog }
import ./day
import ./dispatch
import ./fairness { has_had_its_turn, has_mail }
import ./hex { Cell }
import ./layout { Layout, Site }
import ./network { Network }
import ./post { Letter, Post }
import ./routes { Routes }
import ./squares { has_room, only_opens_offices, put_office }
import ./ticks
import ./works { Builder, Order, Refusal }

part town/orders, town/letters, town/openings

const morning_letters = 90
const journeys_remembered = 100

pub type News = delivered(number: Int, letter: Letter) | opened(office: Office)

pub type Town {
  pub readonly post: Post,
  pub readonly routes: Routes,
  // The network that has been ordered, while it waits for tubes to empty.
  pub readonly plan: Network? = none,
  pub readonly offices: List<Office>,
  // When each office that has no tube opened, or lost the one that it had.
  pub readonly tubeless_since: Map<Cell, Int>,
  // What each blower's last volley was taken from.
  pub readonly served: Map<Cell, Backlog> = Map(),
  // How many ticks the latest letters took to arrive.
  pub readonly recent_journeys: List<Int> = [],
  offer: Offer? = none,
  rng: Rng,
  // The numbers of the letters that had no route when they were posted.
  routeless: ProofOnly<List<Int>> = proof_only([]),
}
  claim @routes.are_for(@post.network)
  // Those letters never take up more than 20 of an office's places.
  claim every office: Cell { places_taken(@routeless, office, @post) <= 20 }
  claim @routeless.all_distinct(number => number)
  claim every number in @routeless { number < @post.posted }
  // What Undo would go back to has every office that's open.
  claim if @offer is some(offer) {
    offer.layout.has_offices_of((@plan else @post.network).layout)
  }

// It has the city's first network, unless it's given one that was kept.
pub fn Town.new(seed: Int, kept: Network? = none) -> Town {
  claim if kept is some(network) { identical(result.planned(), network) }

  network = kept else city.first_network()
  Town {
    post: Post(network),
    routes: Routes(network),
    offices: city.offices_in(network),
    tubeless_since: note_tubeless(network.layout, Map(), 0),
    rng: random.new(seed),
  }
}

// A town that has been running for a little while, so that the first picture is a busy one.
pub fn Town.under_way(kept: Network? = none) -> Town {
  var town = Town(1, kept)
  for _ in 0..morning_letters { town.write(town.any_office(), town.any_office()) }
  for _ in 0..15 * ticks.per_second { town.tick() }
  town
}

pub fn Town.now(self) -> Int { @post.air.now }

pub fn Town.tick(edit self) -> ignorable List<News> {
  claim @post.is_one_tick_after(old @post) and @waits_only_if_it_must()

  // No capsule loses its seat, its building or its wait, so one that's passed over does fall
  // overdue.
  claim @post.has_moved_on_from(old @post)

  // No order is forgotten.
  claim only_opens_offices((old self).planned().layout, @planned().layout)

  // Undo stays on offer for 60 seconds, and all that changes in it is that offices open.
  claim @can_undo() == (old @offer is some(was) and @now() - was.ordered_at < 60 * ticks.per_second)
  claim @offer_only_gains_offices_since(old self)

  // Only the controllers start a volley, so each one is fair.
  claim never uses Post.blow except [Town.run_controllers]

  // No blower is left idle with mail, unless an order is waiting to change one of its paths.
  claim every blower: Cell {
    if has_mail(@post, blower, @routes) { @post.air.volleys.has(blower) or @loses_a_path(blower) }
  }

  @write_letters()
  var news = @deliver()
  if @offer is some(offer) and @now() - offer.ordered_at >= ticks_to_undo { @offer = none }
  if @now() % ticks_between_openings == 0 and @open_office() is some(office) {
    news.push(:opened(office))
  }

  @try_to_build()
  @run_controllers()
  news
}

fn Town.deliver(edit self) -> List<News> {
  claim @post.is_one_tick_after(old @post) and identical(@planned(), (old self).planned())
  claim identical(@offer, old @offer)
  claim every number, capsule in @post.capsules {
    (old @post).capsules.get(number) is some(was)
      and capsule.place == was.next_place((old @post).air)
  }

  var news = List<News>()
  for number, capsule in @post.tick() {
    @recent_journeys.push(@now() - capsule.letter.posted_at)
    if @recent_journeys.size > journeys_remembered { _ = @recent_journeys.remove(0) }
    news.push(:delivered(number, capsule.letter))
  }

  news
}

// A blower starts nothing new while a plan waits to change one of its paths.
fn Town.run_controllers(edit self) {
  claim every blower: Cell {
    has_had_its_turn(blower, not @loses_a_path(blower), old @post, @post, @routes)
  }

  // No volley starts in a path that an order would change, so none can put that order off.
  claim every blower, running in @post.air.volleys {
    (old @post).air.volleys.has(blower) or @planned().paths.has(running.leg.path)
  }

  claim if (old self).waits_only_if_it_must() { @waits_only_if_it_must() }
  claim @post.has_only_boarded_since(old @post)
  claim identical(@plan, old @plan) and identical(@routes, old @routes)
  claim identical(@offer, old @offer)

  free = @post.network.layout.blowers().filter(blower => not @is_held(blower))
  prove every blower: Cell {
    if has_mail(@post, blower, @routes) { free.has(blower) == not @loses_a_path(blower) }
  }

  dispatch.serve_each(edit @post, @routes, free, edit @served)
  prove every blower, running in (old @post).air.volleys {
    @post.air.volleys.get(blower) == running
  }

  prove every number, capsule in (old @post).capsules {
    @post.capsules.get(number)?.letter == capsule.letter
  }
}

spec fn Town.loses_a_path(self, blower: Cell) -> Bool {
  any way in @post.network.paths { way.blower() == blower and not @planned().paths.has(way) }
}

fn Town.is_held(self, blower: Cell) -> Bool {
  claim result == @loses_a_path(blower)

  plan = @plan else return false
  @post.network.paths.any(way => way.blower() == blower and not plan.paths.has(way))
}
