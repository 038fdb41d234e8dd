import random { Rng }
import ../draw/buildings
import ../draw/tubes
import ../report { Report }
import ./engineer
import ./layout { Livery, Piece }
import ./running { run }
import ./sample { along_row }
import ./town { Town }

// Each of these breaks one law, in what is otherwise the first network.
pub type Fault =
  | loop_of_tubes
  | two_blowers_on_one_tube
  | join_between_strangers
  | join_across_the_edge
  | double_join
  | tube_without_air
  | two_blowers_of_one_color
  | office_off_its_square
  | office_with_two_tubes
  | office_closed
  | no_offices
  | box_with_one_tube
  | boxes_side_by_side
  | lower_tube_without_air
  | lower_tube_that_bends
  | lower_tube_on_the_side_of_the_upper
  | crossing_under_a_fork
  | crossing_under_a_dead_end
  | crossing_at_the_sharpest_bend
  | loop_by_way_of_a_crossing

pub fn Fault.layout(self) -> Layout {
  var built = copy city.first_network().layout
  match self {
    :loop_of_tubes => built.join([hex.at(7, 6), hex.at(7, 7), hex.at(8, 6)])
    :two_blowers_on_one_tube => built.put(hex.at(17, 6), :tube)
    :join_between_strangers => built.join([hex.at(7, 6), hex.at(7, 4)])
    :join_across_the_edge => {
      built.put(hex.at(35, 16), :blower(:lime))
      built.join([hex.at(35, 16), hex.at(0, 17)])
    }
    :double_join => built.join([hex.at(17, 6), hex.at(16, 6)])
    :tube_without_air => built.join([hex.at(14, 13), hex.at(15, 13)])
    :two_blowers_of_one_color => built.put(hex.at(14, 13), :blower(:jade))
    :office_off_its_square => built.put(hex.at(14, 13), :office)
    :office_with_two_tubes => {
      built.put(hex.at(1, 2), :blower(:lime))
      built.join([hex.at(1, 2), hex.at(2, 2), Office.northgate.cell()])
    }
    :office_closed => built.remove(Office.opera.cell())
    :no_offices => for office in Office.all { built.remove(office.cell()) }
    :box_with_one_tube => {
      built.join([hex.at(7, 6), hex.at(7, 5)])
      built.put(hex.at(7, 5), :transfer_box)
    }
    :boxes_side_by_side => built.put(hex.at(16, 6), :transfer_box)
    :lower_tube_without_air => built.join(along_row(8, 9, 7))
    :lower_tube_that_bends => add_lime(edit built, along_row(8, 12, 8) + [hex.at(7, 7)])
    :lower_tube_on_the_side_of_the_upper => built.join([hex.at(8, 7), hex.at(8, 8), hex.at(7, 9)])
    :crossing_under_a_fork => {
      add_lime(edit built, along_row(8, 12, 7))
      built.join([hex.at(8, 8), hex.at(8, 9)])
    }
    :crossing_under_a_dead_end => {
      built.join([hex.at(10, 6), hex.at(10, 7), hex.at(10, 8)])
      add_lime(edit built, along_row(8, 12, 9))
    }
    :crossing_at_the_sharpest_bend => {
      built.join([hex.at(11, 6), hex.at(11, 7), hex.at(11, 8), hex.at(10, 7)])
      add_lime(edit built, along_row(8, 13, 10))
    }
    :loop_by_way_of_a_crossing =>
      built.join([hex.at(10, 6), hex.at(9, 7)] + along_row(8, 9, 7) + [hex.at(6, 7), hex.at(7, 6)])
  }

  built
}

fn add_lime(edit built: Layout, cells: [Cell]) {
  built.put(cells[0], :blower(:lime))
  built.join(cells)
}

test "a layout that breaks any one law is refused" {
  expect inspect(city.first_network().layout) is not none
  expect Fault.all.filter(fault => inspect(fault.layout()) is not none) == []
}

test "a tube may go straight under one that's straight, or that bends gently" {
  var built = copy city.first_network().layout
  built.join([hex.at(11, 6), hex.at(10, 7), hex.at(10, 8), hex.at(10, 9)])
  add_lime(edit built, along_row(8, 12, 7))
  expect [10, 8].all(column => built.is_crossing(hex.at(column, 8)))
  expect inspect(built) is not none
}

test "whatever the user and the engineer build, and whichever offices open, it's lawful" {
  set_time_limit(5m)
  seed = each(0..8)
  var town = Town(seed), rng = random.new(seed)
  for _ in 0..90 {
    for _ in 0..3 {
      _ = town.order(sample.any_order_or_merge(town.planned(), edit rng)) catch _ {}
      expect inspect(town.planned().layout) is some(network)
        and network.paths == town.planned().paths
    }

    run(edit town, 5)
    engineer.do_job(edit town)
    expect inspect(town.planned().layout) is not none
  }
}

// One change by hand, with no regard for the laws.
fn tamper(edit built: Layout, edit rng: Rng) {
  cell = built.sites.key_at(rng.below(built.sites.size))
  near = hex.neighbors(cell)
  pieces = [Piece.tube, :office, :transfer_box, :blower(Livery.all[rng.below(8)])]
  match rng.below(6) {
    0 => built.remove(cell)
    1 | 2 => built.put(cell, pieces[rng.below(pieces.size)])
    else => built.join([cell, near[rng.below(near.size)]])
  }
}

// This can leave links that don't match, which only the inspection has to cope with. So it comes
// last.
fn tunnel(edit built: Layout, edit rng: Rng) {
  cell = built.sites.key_at(rng.below(built.sites.size))
  near = hex.neighbors(cell)
  built.join([near[rng.below(near.size)], cell, near[rng.below(near.size)]])
}

test "whatever passes inspection can be run, shown and built on, even if no tool would make it" {
  set_time_limit(5m)
  var rng = random.new(each(0..12)), passed = city.first_network(), changes = 0
  while changes < 150 {
    var built = copy passed.layout
    for _ in 0..=rng.below(3) { tamper(edit built, edit rng) }
    if rng.chance(0.5) { tunnel(edit built, edit rng) }
    passed = inspect(built) else continue
    changes += 1
  }

  var town = Town.under_way(passed)
  expect town.post.network.layout == passed.layout
  for _ in 0..20 {
    (network, figures) = (copy town.post.network, Report.of(town))
    expect figures.posted == figures.waiting + figures.riding + figures.delivered
    expect tubes.all(network, town.post.air).size + buildings.all(network, Map()).size
      == network.layout.sites.size + network.layout.sites.count((_, site) => site.under is not none)

    engineer.do_job(edit town)
    _ = town.order(sample.any_order_or_merge(town.planned(), edit rng)) catch _ {}
    expect inspect(town.planned().layout) is not none
    run(edit town, 3)
  }

  expect town.post.delivered > 0
}
