// Which leg a capsule should take next, from any building to any office.
import ./hex { Cell }
import ./network { Network }
import ./path { Leg }

// A capsule waits before each leg, so one leg more is as bad as this many cells more.
const cost_of_waiting = 30

pub type Routes {
  pub readonly legs: List<Leg>,
  // For each office, the position in `legs` of the best leg toward it from each building.
  toward: Map<Cell, Map<Cell, Size>>,
}

pub fn Routes.new(tubes: Network) -> Routes {
  legs =
    tubes.paths.flat_map(way => [Leg { path: way, flow: :push }, Leg { path: way, flow: :pull }])
  var toward = Map<Cell, Map<Cell, Size>>()
  for cell, site in tubes.layout.sites {
    if site.piece == :office { toward[cell] = best_legs(legs, cell) }
  }

  Routes { legs, toward }
}

// Returns a position in `legs`, or none if no tubes lead from here to that office.
pub fn Routes.next_leg(self, here: Cell, office: Cell) -> Size? {
  (try @toward.get(office)).get(here)
}

// Spreads outward from the office, until no building's route can be improved.
fn best_legs(legs: [Leg], office: Cell) -> Map<Cell, Size> {
  var best = Map<Cell, Size>(), costs = Map<Cell, Int>(), is_settled = false
  costs[office] = 0
  while not is_settled {
    is_settled = true
    for at, leg in legs {
      cost = (costs.get(leg.end()) else continue) + leg.path.cells.size + cost_of_waiting
      if costs.get(leg.start()) is some(known) and known <= cost { continue }
      costs[leg.start()] = cost
      best[leg.start()] = at
      is_settled = false
    }
  }

  best
}
