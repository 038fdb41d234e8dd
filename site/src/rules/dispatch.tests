import ./network { Network }
import ./sample { cobalt, east, island, jade, south, west }
import ./ticks

fn open_post() -> (Post, Routes) {
  network = Network(sample.two_territories())
  (Post(network), Routes(network))
}

fn run(edit post: Post, routes: Routes, tick_count: Int) {
  for _ in 0..tick_count {
    for blower in [jade, cobalt] { serve(edit post, routes, blower) }
    post.tick()
  }
}

test "the fuller office is emptied first, twelve at a time, in the order of posting" {
  var (post, routes) = open_post()
  for _ in 0..3 { post.send(west, east) }
  for _ in 0..14 { post.send(south, east) }
  serve(edit post, routes, jade)
  expect post.air.volleys[jade].leg.start() == south
  expect post.capsules[3].place == :riding(jade, 0) and post.capsules[14].place == :riding(jade, 11)
  expect post.capsules[15].place == :waiting(south, 0)
}

test "capsules cross a transfer box both ways, and one with no route just waits" {
  var (post, routes) = open_post()
  post.send(west, east)
  post.send(east, south)
  stranded = post.send(west, island)
  run(edit post, routes, 10 * ticks.per_second)
  expect post.delivered == 2 and post.capsules[stranded].place == :waiting(west, 0)
}

test "a lone capsule gives way to a busy office until it's overdue, and no longer" {
  var (post, routes) = open_post()
  lone = post.send(west, east)
  for second in 0..=28 {
    if second <= 25 { expect post.capsules[lone].place == :waiting(west, 0) }
    for _ in 0..5 { post.send(south, east) }
    run(edit post, routes, ticks.per_second)
  }

  expect post.capsules.get(lone)?.place != :waiting(west, 0)
}
