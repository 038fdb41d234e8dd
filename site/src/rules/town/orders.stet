// The orders that change the network, their wait for the tubes to empty, and Undo.
part of town

// The claim of `Town.tick` has its own 60, so that a slip here fails the proof.
const ticks_to_undo = 60 * ticks.per_second

// What Undo would go back to: the layout before the user's last order, with the offices that have
// opened since.
data Offer { layout: Layout, ordered_at: Int }

// The network as it will be once every order has been carried out.
pub fn Town.planned(self) -> read Network { @plan else @post.network }

// The buildings that still stand, but that a waiting order or undo is to take out.
pub fn Town.going(self) -> Map<Cell, Site> {
  plan = @plan else return Map()
  @post.network.layout.sites.filter(
    (cell, site) => site.piece != :tube and plan.layout.piece(cell) != site.piece
  )
}

// Only the user's order puts Undo on offer.
pub fn Town.order(edit self, order: Order, builder: Builder = :user) {
  claim if fails { identical(self, old self) } else { @waits_only_if_it_must() }
  claim if succeeds {
    identical(@planned(), works.carry_out((old self).planned(), order, builder: builder))
  }

  claim @post.is_rebuilt_from(old @post)
  claim if succeeds and builder == :user {
    identical(@offer, some(Offer { layout: (old self).planned().layout, ordered_at: @now() }))
  } else {
    identical(@offer, old @offer)
  }

  // A dig at a building that stands is a dig of that building, and never of what's to replace it.
  claim if succeeds and order is :dig(cell) and (old @post).network.layout.is_building(cell) {
    (old self).planned().layout.piece(cell) == (old @post).network.layout.piece(cell)
  }

  if order is :dig(cell) and @going().has(cell) { fail Refusal.already_going }
  ordered = works.carry_out(@planned(), order, builder: builder)
  if builder == :user {
    @offer = Offer { layout: @planned().layout, ordered_at: @now() }
  }

  @plan = ordered
  @try_to_build()
}

pub fn Town.can_undo(self) -> Bool { @offer is not none }

// Takes back the user's last order, and the engineer's work since. Like an order, that waits for
// any volley in a path that it changes. Returns false if there's nothing to take back.
pub fn Town.undo(edit self) -> Bool {
  claim result == (old self).can_undo() and not @can_undo()
  claim match old @offer {
    some(offer) => identical(@planned().layout, offer.layout) and @waits_only_if_it_must()
    none => identical(self, old self)
  }

  // It closes no office, turns back no clock and loses no capsule.
  claim @planned().layout.has_offices_of((old self).planned().layout)
  claim @post.is_rebuilt_from(old @post)

  offer = @offer.take() else return false
  @plan = Network(offer.layout)
  @try_to_build()
  true
}

fn Town.try_to_build(edit self) {
  claim @waits_only_if_it_must() and identical(@planned(), (old self).planned())
  claim @post.is_rebuilt_from(old @post) and identical(@offer, old @offer)

  if @plan is some(plan) and @post.rebuild(plan) {
    @routes = Routes(@post.network)
    @offices = city.offices_in(@post.network)
    @tubeless_since = note_tubeless(@post.network.layout, @tubeless_since, @now())
    @plan = none
  }
}

fn note_tubeless(built: Layout, earlier: Map<Cell, Int>, now: Int) -> Map<Cell, Int> {
  offices = built.sites.keys().filter(cell => built.lacks_tube(cell))
  Map.of(offices, cell => (cell, earlier.get(cell) else now))
}

spec fn Town.waits_only_if_it_must(self) -> Bool {
  if @plan is some(plan) { @post.is_in_the_way_of(plan) }
}
