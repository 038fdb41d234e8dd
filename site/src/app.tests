import shading { Vec2, direction, vec2 }
import test_tabs { BrowserTab, TestColor, becomes_true, css, wait }
import ./browsing { confirm_start_again, open_page }
import ./draw/bend { Bend }
import ./draw/capsules { Shell }
import ./draw/racks { Racks }
import ./looking {
  color, develop, develop_when, hue, is_brass, is_red, is_white, open_map, place, to_band,
  to_calling_ring, to_enamel,
}
import ./rules/city
import ./rules/day
import ./rules/hex
import ./rules/layout { Livery }
import ./rules/sample
import ./rules/town { Town }

with test_tabs

test "without a GPU, the page says what it needs" {
  expect open_page().is_visible("This page needs WebGPU.")
}

test "the first picture has the city, its tubes and its buildings" {
  set_time_limit(20m)
  tab = open_map()
  expect_brass_city_on_dark_desk(tab)
  expect_tubes_in_livery(tab)
  expect_buildings(tab)
}

fn expect_brass_city_on_dark_desk(tab: BrowserTab) {
  expect is_brass(color(tab, vec2(30, 21)))
  river = color(tab, vec2(5, 13))
  expect river.g > river.r + 15
  expect color(tab, vec2(-1.9, 12)).r < 50
}

// A capsule would hide the glass, so this looks at one tube of each path that has no volley.
fn expect_tubes_in_livery(tab: BrowserTab) {
  post = looking.twin_town().post
  for way in post.network.paths {
    if post.air.volleys.get(way.blower())?.leg.path == way { continue }
    [.., before, tube, after, _] = way.cells else panic("a path is too short")
    expected = [looking.Hue.green, :blue, :pink][city.first_blowers.find(way.blower()) else 0]
    expect hue(color(tab, Bend.through(before, tube, after).point(0.5))) == expected
  }

  // A collar covers each joint.
  expect is_brass(color(tab, place(14, 6).mix(place(15, 6), 0.5)))

  // A switch stands on a brass wheel. Beside a plain tube, the same spot is in its shadow.
  expect color(tab, place(13, 6) - vec2(0, 0.31)).r
    > color(tab, place(12, 6) - vec2(0, 0.27)).r + 30
}

fn expect_buildings(tab: BrowserTab) {
  expect hue(color(tab, place(25, 8) + to_band)) == :blue

  // An office has an ivory envelope on its enamel.
  expect hue(color(tab, place(3, 2) + to_enamel)) == :green
  expect color(tab, place(3, 2) + vec2(0.12, 0.08)).b > 150

  // The box that's halfway from jade to cobalt has an arrow for each.
  arrows = [-0.14, 0.14].map(y => hue(color(tab, place(17, 6) + vec2(0, F32(y)))))
  expect arrows == [:green, :blue]
}

fn shells(town: Town) -> Map<Int, Shell> {
  var racks = Racks()
  racks.arrange(town.post, 1)
  capsules.all(town.post, racks, 0)
}

// The capsules that are in a tube, and not hidden by a collar or a building.
fn in_plain_sight(town: Town) -> List<Shell> {
  layout = town.post.network.layout
  shells(town).values().filter(shell => {
    cell = hex.under(shell.at) else return false
    shell.is_moving
      and (hex.center(cell) - shell.at).length() < 0.3
      and not layout.is_building(cell)
      and not layout.is_beside_building(cell)
  })
}

test "a volley shines in its tube, and is gone from there a moment later" {
  set_time_limit(20m)
  tab = open_map()
  var twin = looking.twin_town()
  develop_when(tab, edit twin, town => in_plain_sight(town).size >= 4)
  spots = in_plain_sight(twin).map(shell => shell.at)
  for spot in spots { expect is_white(color(tab, spot)) }

  develop_when(
    tab,
    edit twin,
    town => town.post.air.volleys.all(
      (_, volley) => not volley.leg.path.cells.has(hex.under(spots[0]) else 0)
    ),
  )
  expect not is_white(color(tab, spots[0]))
}

test "capsules wait above an office that has no tube, and their caps turn red" {
  set_time_limit(20m)
  tab = open_map()
  cathedral = place(28, 14)
  arc = List.filled_by(7, k => cathedral + direction(F32(k) * 0.05 - 1.72) * 1.04)
  expect not arc.any(spot => is_red(color(tab, spot)))
  var twin = looking.twin_town()
  looking.skip(tab, edit twin, 90)
  develop(tab)
  expect arc.any(spot => is_red(color(tab, spot)))
}

test "the roofs are dark at midnight, and a volley lights those that it passes" {
  set_time_limit(20m)
  tab = open_map()
  var twin = looking.twin_town()
  roofs = List.filled_by(12, k => vec2(24 + F32(k) * 0.9, 24))
  by_day = roofs.sum(spot => color(tab, spot).r)
  looking.skip(tab, edit twin, 156)
  develop_when(
    tab,
    edit twin,
    town => town.now() > 17 * day.ticks_per_hour and in_plain_sight(town).size >= 6,
  )
  expect roofs.sum(spot => color(tab, spot).r) < by_day * 2 / 3

  beside = in_plain_sight(twin).map(shell => shell.at + shell.heading.perpendicular())
  lit = beside.sum(spot => color(tab, spot).g)
  develop_when(
    tab,
    edit twin,
    town => shells(town).all(
      (_, shell) => not shell.is_moving or beside.all(spot => (spot - shell.at).length() > 2.5)
    ),
  )
  expect beside.sum(spot => color(tab, spot).g) < lit * 4 / 5
}

test "an office's name stays under it as the map is zoomed and dragged" {
  set_time_limit(20m)
  tab = open_map()
  expect tab.texts(css(".names li"))[..3] == ["Northgate", "Observatory", "Old Mint"]
  before = tab.bounding_box(css(".names li", text: "Opera"))

  tab.click("Zoom in")
  tab.point_at(css("canvas"), 300.0, 330.0)
  tab.pointer_down()
  tab.point_at(css("canvas"), 500.0, 330.0)
  tab.pointer_up()
  develop(tab)
  name = tab.bounding_box(css(".names li", text: "Opera"))
  expect name.x > before.x + 100.0 and name.height > before.height * 1.5

  // The plate has grown too, over what was the desk.
  expect is_brass(tab.color_at(css("canvas"), 440.0, 3.0))

  // The office's enamel is about two lines of its name higher up.
  expect hue(tab.color_at(css("canvas"), name.x + name.width / 2.0, name.y - name.height * 1.7))
    == :green
}

test "a dragged tube is sketched and then laid, and one that would loop is refused" {
  set_time_limit(20m)
  tab = open_map()
  (start, middle, end) = (place(30, 8), place(32, 8), place(33, 8))
  expect is_brass(color(tab, middle))
  looking.point(tab, start)
  tab.pointer_down()
  looking.point(tab, end)
  develop(tab)
  sketched = color(tab, middle)
  tab.pointer_up()
  develop(tab)
  laid = color(tab, middle)
  expect hue(sketched) == :blue and hue(laid) == :blue and sketched.b > laid.b + 60

  looking.point(tab, end)
  tab.pointer_down()
  looking.point(tab, place(28, 8))
  expect tab.texts(css(".hint")) == ["That would make a loop, where air could go both ways."]
  tab.pointer_up()
  expect tab.has_text(css(".toast"), "That would make a loop")
}

test "a new blower repaints its territory, and digging marks a branch red and then clears it" {
  set_time_limit(20m)
  tab = open_map()
  east_station = place(32, 12) + to_enamel
  expect hue(color(tab, east_station)) == :blue
  tab.click("Add blower")
  looking.click(tab, place(30, 8))
  tab.click("Dig up")
  looking.point(tab, place(4, 4))
  develop(tab)
  expect is_red(color(tab, place(4, 5)))

  looking.click(tab, place(4, 4))
  wait(4s)
  develop(tab)
  lime = color(tab, east_station)
  expect hue(lime) == :green and lime.r > lime.b + 30
  expect is_brass(color(tab, place(4, 4)))
}

test "an order that waits for a volley stays marked on the map until it's carried out" {
  set_time_limit(20m)
  tab = open_map()
  var twin = looking.twin_town()
  (jade, tube, open_ground) = (city.first_blowers[0], place(4, 5), place(30, 21))

  // The switches are still turning, so no capsule is in the way of the mark.
  develop_when(tab, edit twin, town => {
    running = town.post.air.volleys.get(jade) else return false
    running.leg.path.cells.has(hex.at(4, 5)) and town.now() < running.leaves_at
  })

  tab.click("Stop")
  tab.click("Dig up")
  expect not is_red(color(tab, tube))
  looking.click(tab, tube)
  looking.point(tab, open_ground)
  develop(tab)
  expect is_red(color(tab, tube))

  tab.click("Steady")
  wait(3s)
  develop(tab)
  expect is_brass(color(tab, place(4, 4)))
}

test "a posted letter is ringed and reported until it arrives" {
  set_time_limit(20m)
  tab = open_map()
  var twin = looking.twin_town()
  number = twin.send(hex.at(15, 9), hex.at(3, 2)) else panic("the letter was refused")
  tab.click("Post a letter")
  looking.drag(tab, place(15, 9), place(3, 2))
  expect tab.texts(css(".letter")) == ["Your letter for Northgate waits at Opera."]

  develop_when(tab, edit twin, town => shells(town)[number].is_moving)
  ring = shells(twin)[number].at + shells(twin)[number].heading.perpendicular() * 0.42
  expect is_white(color(tab, ring))

  tab.lose_gpu(missing_for: 1m)
  expect becomes_true(1m, () => tab.has_text(css("body"), "Your letter has arrived"))
  expect tab.count(css(".letter")) == 0
}

test "a new office calls with a ring, and a tap of a finger gives it a tube" {
  set_time_limit(20m)
  tab = open_map()
  var twin = looking.twin_town()
  cathedral = place(28, 14)
  looking.skip(tab, edit twin, 16)

  // The ring starts out every 90 ticks.
  develop_when(tab, edit twin, town => town.now() % 90 == 3)
  expect is_white(color(tab, cathedral + to_calling_ring))
  expect hue(color(tab, cathedral + to_enamel)) == :other

  looking.tap(tab, cathedral)
  wait(1450ms)
  develop(tab)
  expect not is_white(color(tab, cathedral + to_calling_ring))
  expect hue(color(tab, cathedral + to_enamel)) == :blue
}

test "a running blower's fan turns, and the air flickers along its open path alone" {
  set_time_limit(20m)
  tab = open_map()
  var twin = looking.twin_town()
  (blower, open, closed) = (hex.at(15, 20), place(8, 18), place(20, 20))

  // The volley has only just left, so no capsule is near these spots yet.
  develop_when(tab, edit twin, town => {
    running = town.post.air.volleys.get(blower) else return false
    running.leg.path.cells.has(hex.at(8, 18)) and 0 <= town.now() - running.leaves_at < 15
  })

  across_a_blade = List.filled_by(6, k => hex.center(blower) + direction(F32(k) * 0.15) * 0.36)
  spots = [open, closed] + across_a_blade
  before = spots.map(spot => color(tab, spot).b)
  develop(tab)
  changes = List.filled_by(spots.size, k => color(tab, spots[k]).b - before[k])
  expect changes[0].abs() > 8 and changes[1].abs() <= 1
  expect changes[2..].any(change => change > 8) and changes[2..].any(change => change < -8)
}

// The waiting capsules that don't show their paint where they should be lying.
fn unseen_capsules(tab: BrowserTab, twin: Town) -> List<Int> {
  paints = [Livery.jade, :cobalt, :rose].map(livery => shading.srgb(livery.paint))
  shells(twin).filter_map((number, shell) => {
    if twin.post.capsules[number].place is :riding(_, _) { return none }
    expected =
      [looking.Hue.green, :blue, :pink][paints.find(shell.paint) else panic("no such paint")]
    if hue(color(tab, shell.at)) == expected { none } else { number }
  })
}

test "whatever happens while the clock is stopped, every waiting capsule is on show" {
  set_time_limit(20m)
  tab = open_map()
  var twin = looking.twin_town()
  tab.click("Stop")
  expect unseen_capsules(tab, twin) == []

  tab.click("Post a letter")
  for office in [city.Office.gazette, :infirmary, :northgate] {
    looking.click(tab, hex.center(office.cell()))
    expect twin.send_mailbag(office.cell()) == 11
  }

  develop(tab)
  expect unseen_capsules(tab, twin) == []

  tab.lose_gpu(missing_for: 1s)
  wait(4s)
  develop(tab)
  expect unseen_capsules(tab, twin) == []

  tab.click("Steady")
  wait(5s)
  tab.click("Stop")
  confirm_start_again(tab)
  develop(tab)
  expect unseen_capsules(tab, Town.under_way()) == []
}

test "in a window of any shape, the map and the cabinet are both inside it, with room to use them" {
  set_time_limit(5m)
  tab = open_page()
  sizes = [390, 600, 800, 820, 960, 1400]
  for width in sizes {
    for height in sizes {
      tab.resize(width, height)
      for panel in ["canvas", "aside"] {
        box = tab.bounding_box(css(panel))
        expect box.x + box.width <= F64(width) and box.y + box.height <= F64(height)
        expect min(box.width, box.height) >= 180.0
      }
    }
  }
}

test "after a reload, the picture has the blower that was added, and not the tube that was dug up" {
  set_time_limit(20m)
  tab = open_map()
  tab.click("Stop")
  tab.click("Add blower")
  looking.click(tab, place(30, 8))
  tab.click("Dig up")
  looking.click(tab, place(4, 4))

  tab.reload()
  develop(tab)
  lime = color(tab, place(30, 8) + to_band)
  expect hue(lime) == :green and lime.r > lime.b + 30
  expect is_brass(color(tab, place(4, 4)))
  offices = [place(3, 2), place(2, 8)].map(office => hue(color(tab, office + to_enamel)))
  expect offices == [:other, :green]
  expect tab.count(css(".names li")) == 12
}

fn is_lime(seen: TestColor) -> Bool { hue(seen) == :green and seen.r > seen.b + 20 }
fn is_jade(seen: TestColor) -> Bool { hue(seen) == :green and seen.b > seen.r }

fn nearby(town: Town, spot: Vec2, reach: F32) -> List<Shell> {
  shells(town).values().filter(shell => shell.is_moving and (shell.at - spot).length() < reach)
}

test "Lime's tube dips between collars, and its capsules go out of sight under Jade's" {
  set_time_limit(20m)
  network = sample.city_after(sample.crossing_orders + [sample.joining_order])
  tab = open_map(network)
  var twin = looking.twin_town(network)
  middle = place(8, 8)
  develop_when(tab, edit twin, town => nearby(town, middle, 2).is_empty())
  expect is_jade(color(tab, middle)) and is_lime(color(tab, place(7, 8)))
  for side in [F32(-1), 1] {
    expect is_brass(color(tab, middle + vec2(0.5 * side, -0.1)))

    // A switch's wheel would be here.
    expect color(tab, middle + vec2(0.26, 0.29) * side).r < 60
  }

  for is_below in [true, false] {
    develop_when(tab, edit twin, town => {
      close = nearby(town, middle, 0.6)
      close.any(shell => (shell.at - middle).length() < 0.15)
        and close.all(shell => (shell.heading.y.abs() < 0.01) == is_below)
    })

    expect if is_below { is_jade(color(tab, middle)) } else { is_white(color(tab, middle)) }
  }
}

test "a new tube is sketched under Jade's, and each dig marks only its own tube of the crossing" {
  set_time_limit(20m)
  tab = open_map(sample.city_after(sample.crossing_orders[..2]))
  var twin = looking.twin_town(sample.city_after(sample.crossing_orders[..2]))
  (middle, stub) = (place(8, 8), place(8, 8) + vec2(0.38, 0))
  develop_when(tab, edit twin, town => nearby(town, middle, 2).is_empty())
  tab.click("Stop")
  looking.point(tab, place(12, 8))
  tab.pointer_down()
  looking.point(tab, place(2, 8))
  develop(tab)
  expect is_jade(color(tab, middle)) and is_lime(color(tab, stub))
  tab.pointer_up()

  tab.click("Dig up")
  looking.point(tab, place(5, 8))
  develop(tab)
  expect is_jade(color(tab, middle)) and is_red(color(tab, stub))

  looking.point(tab, middle)
  develop(tab)
  expect [middle, place(7, 9), place(8, 18)].all(spot => is_red(color(tab, spot)))
  expect not is_red(color(tab, stub)) and is_lime(color(tab, place(6, 8)))
}

test "an undo takes away the sketch of the blower that waits, and leaves the dig's red marks" {
  set_time_limit(20m)
  tab = open_map()
  (tube, blower) = (place(3, 6), place(12, 14) + to_band)
  tab.click("Stop")
  bare = color(tab, blower)
  tab.click("Dig up")
  looking.click(tab, tube)
  tab.click("Add blower")
  looking.click(tab, place(12, 14))
  develop(tab)
  marks = red_marks(tab)
  expect is_lime(color(tab, blower)) and marks.size >= 3

  tab.click("Undo")
  develop(tab)
  expect color(tab, blower) == bare and red_marks(tab) == marks
}

// The cells of the branch to Old Mint that are marked in red.
fn red_marks(tab: BrowserTab) -> List<hex.Cell> {
  dug = sample.city_after([:dig(hex.at(3, 6))]).layout
  city.first_network().layout.sites
    .keys()
    .filter(cell => not dug.sites.has(cell) and is_red(color(tab, hex.center(cell))))
}

test "after Lime is dug up and the dig is undone, its tube is drawn under Jade's again" {
  set_time_limit(20m)
  network = sample.city_after(sample.crossing_orders)
  tab = open_map(network)
  var twin = looking.twin_town(network)
  develop_when(tab, edit twin, town => {
    nearby(town, place(8, 8), 3).is_empty() and not town.post.air.volleys.has(sample.lime)
  })

  tab.click("Stop")
  tab.click("Dig up")
  looking.click(tab, place(12, 8))
  develop(tab)
  expect not is_lime(color(tab, place(7, 8)))

  tab.press("ctrl+z")
  develop(tab)
  expect is_jade(color(tab, place(8, 8))) and is_lime(color(tab, place(7, 8)))
  expect is_lime(color(tab, place(12, 8) + to_band))
}
