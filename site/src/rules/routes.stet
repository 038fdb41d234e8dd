// Which leg a capsule should take next, from any building to any office.
import ./hex { Cell }
import ./network { Network }
import ./path { Leg }

// A capsule waits before each leg, so one leg more is as bad as this many cells more. The spec
// function `toll` has its own 30, so that a slip here fails the proof.
const cost_of_waiting = 30

pub type Routes { pub readonly legs: List<Leg>, toward: Map<Cell, Signposts> }
  claim every office, signs in @toward {
    signs.lead_to(office, @legs) and signs.miss_nothing(@legs)
  }

// From each building that can reach one office, the position in `legs` of the best leg toward it,
// and what the whole way costs.
data Signposts { best: Map<Cell, Size>, costs: Map<Cell, Int> }

spec fn Signposts.lead_to(self, office: Cell, legs: [Leg]) -> Bool {
  @costs.get(office) == 0
    and not @best.has(office)
    and (every cell, cost in @costs { cost >= 0 and (cell == office or @best.has(cell)) })
    and every here, at in @best {
      at < legs.size
        and legs[at].start() == here
        and @costs.get(here) is some(cost)
        and @costs.get(legs[at].end()) is some(rest)
        and rest + toll(legs[at]) <= cost
    }
}

spec fn Signposts.miss_nothing(self, legs: [Leg]) -> Bool {
  every leg in legs {
    if @costs.get(leg.end()) is some(rest) {
      @costs.get(leg.start()) is some(cost) and cost <= rest + toll(leg)
    }
  }
}

spec fn toll(leg: Leg) -> Int { leg.path.cells.size + 30 }

// These routes have all of a network's legs and no others, and signposts to each of its offices.
pub spec fn Routes.are_for(self, tubes: Network) -> Bool {
  (every leg in @legs { tubes.paths.has(leg.path) })
    and (every way in tubes.paths {
      @legs.has(Leg { path: way, flow: :push }) and @legs.has(Leg { path: way, flow: :pull })
    })
    and every cell, site in tubes.layout.sites { site.piece != :office or @toward.has(cell) }
}

pub fn Routes.new(tubes: Network) -> Routes {
  claim result.are_for(tubes)

  legs =
    tubes.paths.flat_map(way => [Leg { path: way, flow: :push }, Leg { path: way, flow: :pull }])
  var toward = Map<Cell, Signposts>()
  for cell, site in tubes.layout.sites {
    if site.piece == :office { toward[cell] = signposts_to(cell, legs) }
  }

  Routes { legs, toward }
}

// Returns a position in `legs`, or none if no tubes lead from here to that office.
pub fn Routes.next_leg(self, here: Cell, office: Cell) -> Size? {
  claim if result is some(at) { at < @legs.size and @legs[at].start() == here }

  (try @toward.get(office)).best.get(here)
}

// Spreads outward from the office, until no building's route can be improved.
fn signposts_to(office: Cell, legs: [Leg]) -> Signposts {
  claim result.lead_to(office, legs) and result.miss_nothing(legs)

  var signs = Signposts { best: Map(), costs: Map() }, is_settled = false
  signs.costs[office] = 0
  while not is_settled {
    invariant signs.lead_to(office, legs)
    invariant if is_settled { signs.miss_nothing(legs) }

    is_settled = true
    for at, leg in legs {
      invariant signs.lead_to(office, legs)
      invariant if is_settled { signs.miss_nothing(legs[..at]) }

      cost = (signs.costs.get(leg.end()) else continue) + leg.path.cells.size + cost_of_waiting
      if signs.costs.get(leg.start()) is some(known) and known <= cost { continue }
      signs.costs[leg.start()] = cost
      signs.best[leg.start()] = at
      is_settled = false
    }
  }

  signs
}

// If any legs of the network lead from a building to an office, a capsule there has a next leg, and
// its route costs no more than theirs.
pub proof fn no_route_is_missed(routes: Routes, tubes: Network, journey: [Leg], office: Cell) {
  require routes.are_for(tubes) and tubes.layout.piece(office) == :office
  require every leg in journey { tubes.paths.has(leg.path) }
  require every at in 1..journey.size { journey[at - 1].end() == journey[at].start() }
  require journey.size > 0 and journey[journey.size - 1].end() == office
  claim journey[0].start() == office or routes.next_leg(journey[0].start(), office) is not none
  claim 0 <= routes.cost_from(journey[0].start(), office) <= journey.sum(toll)

  prove routes.legs.has(journey[0])

  if journey.size > 1 { no_route_is_missed(routes, tubes, journey[1..], office) }
}

// Each leg brings a capsule nearer, to its office or to a building with a next leg. So no route
// goes in a circle or stops short.
pub proof fn each_leg_brings_it_nearer(routes: Routes, here: Cell, office: Cell) {
  claim if routes.next_leg(here, office) is some(at) {
    0
        <= routes.cost_from(routes.legs[at].end(), office)
        <= routes.cost_from(here, office) - toll(routes.legs[at])
      and (routes.legs[at].end() == office
        or routes.next_leg(routes.legs[at].end(), office) is not none)
  }
}

spec fn Routes.cost_from(self, here: Cell, office: Cell) -> Int {
  @toward.get(office)?.costs.get(here) else -1
}
