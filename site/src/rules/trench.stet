// Finds a course for a new tube, through empty cells and under other tubes.
import ./hex { Cell }
import ./layout { Layout, Spot }
import ./network { Network }
import ./squares

// These costs favor long straight runs, with some room around them.
const cost_of_cell = 10
const cost_of_bend = [0, 7, 45, 45]
const cost_beside_tube = 4
const cost_beside_building = 14
const cost_of_passing_under = 5 * cost_of_cell

// The end of a trench. The cell before it matters too, since that says how sharp the next bend is.
data Tip { cell: Cell, before: Cell? }

// `estimate` adds to `cost` the least that the rest of the way could cost.
data Attempt { tip: Tip, previous: Tip?, cost: Int, estimate: Int }

fn is_cheaper(a: Attempt, b: Attempt) -> Bool { a.estimate < b.estimate }

// The cheapest course from any of `starts` to `goal`, with both of its ends, that has none of the
// `barred` cells. This is A* search.
pub fn find(network: Network, starts: [Cell], goal: Cell, barred: [Cell]) -> List<Cell>? {
  if barred.has(goal) { return none }
  steps = steps_to(network, goal, barred)
  var attempts = Heap<Attempt>(), reached = Map<Tip, Tip?>(), prices = Map<Cell, Int>()
  for cell in starts {
    (tip, cost) =
      (Tip { cell, before: network.feeds.get(Spot { cell })?.from }, crowding(network, cell))
    estimate = cost + (steps.get(cell) else continue) * cost_of_cell
    attempts.push(Attempt { tip, previous: none, cost, estimate }, is_cheaper)
  }

  while attempts.pop(is_cheaper) is some(best) {
    if reached.has(best.tip) { continue }
    reached[best.tip] = best.previous
    course = trace_back(reached, best.tip)
    if best.tip.cell == goal { return course }
    for next in hex.neighbors(best.tip.cell) {
      tip = Tip { cell: next, before: best.tip.cell }
      if course.has(next) or reached.has(tip) or not may_go_on(network.layout, course, next) {
        continue
      }

      is_under = next != goal and network.layout.sites.has(next)
      if is_under and not may_dip(network.layout, best.tip.cell, next) { continue }
      if not prices.has(next) { prices[next] = price(network, next, is_under) }
      bend = best.tip.before.map(before => hex.bend(before, best.tip.cell, next)) else 0
      cost = best.cost + prices[next] + cost_of_bend[bend]
      estimate = cost + (steps.get(next) else continue) * cost_of_cell
      attempts.push(Attempt { tip, previous: best.tip, cost, estimate }, is_cheaper)
    }
  }

  none
}

// Once a course is under a tube, there's only one way on.
fn may_go_on(built: Layout, course: [Cell], next: Cell) -> Bool {
  [.., before, last] = course else return true
  not built.sites.has(last) or built.has_way_under(before, last, next)
}

// A side of a cell has room for one tube.
fn may_dip(built: Layout, from: Cell, cell: Cell) -> Bool {
  built.is_plain_tube(cell) and not built.links(cell).has(from)
}

// The fewest steps to the goal, from each cell that's neither barred nor walled off from it.
fn steps_to(network: Network, goal: Cell, barred: [Cell]) -> Map<Cell, Int> {
  var steps = Map<Cell, Int>(), frontier = Deque<Cell>()
  steps[goal] = 0
  frontier.push_back(goal)
  while frontier.pop_front() is some(cell) {
    for next in hex.neighbors(cell) {
      if steps.has(next) or barred.has(next) { continue }
      steps[next] = steps[cell] + 1
      if not network.layout.sites.has(next) or network.layout.is_plain_tube(next) {
        frontier.push_back(next)
      }
    }
  }

  steps
}

// What a cell costs from any side. A search comes to each many times, so it keeps these.
fn price(network: Network, cell: Cell, is_under: Bool) -> Int {
  square = squares.detour_around(cell) * cost_of_cell
  cost_of_cell + crowding(network, cell) + square + Int(is_under) * cost_of_passing_under
}

fn crowding(network: Network, cell: Cell) -> Int {
  hex.neighbors(cell).sum(neighbor => match network.layout.piece(neighbor) {
    none => 0
    some(:tube) => cost_beside_tube
    else => cost_beside_building
  })
}

fn trace_back(reached: Map<Tip, Tip?>, last: Tip) -> List<Cell> {
  var cells: List<Cell> = [last.cell], tip = last
  while reached[tip] is some(previous) {
    cells.push(previous.cell)
    tip = previous
  }

  cells.reversed()
}
