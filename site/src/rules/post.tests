import ./path { Flow }
import ./sample { box, east, jade, south, west }

fn leg_of_jade(post: Post, flow: Flow, stop: Cell) -> Leg {
  way = post.network.paths.first_where(way => way.blower() == jade and way.stop() == stop)
  Leg { path: way else panic("there's no such path"), flow }
}

fn carry(edit post: Post, flow: Flow, stop: Cell, numbers: [Int]) {
  expect post.blow(leg_of_jade(post, flow, stop), numbers)
  while not post.air.volleys.is_empty() { post.tick() }
}

fn without(cell: Cell) -> Network {
  var layout = sample.two_territories()
  layout.remove(cell)
  Network(layout)
}

test "a capsule is delivered at its own office, and waits at any other" {
  var post = Post(Network(sample.two_territories()))
  (near, far) = (post.send(west, south), post.send(west, east))
  carry(edit post, :pull, west, [near, far])
  expect post.capsules[near].place == :waiting(jade, 24 + 70)
  expect post.capsules[far].place == :waiting(jade, 24 + 70 + 5)

  carry(edit post, :push, south, [near, far])
  expect post.delivered == 1 and post.capsules.keys() == [far] and post.is_waiting_at(far, south)
}

test "a tube can't be dug up under a volley, though another can" {
  var post = Post(Network(sample.two_territories()))
  number = post.send(west, east)
  expect post.blow(leg_of_jade(post, :pull, west), [number])
  expect not post.rebuild(without(hex.at(3, 4)))
  expect post.rebuild(without(hex.at(5, 5)))
}

test "capsules in a transfer box that's pulled down go back to their sender" {
  var post = Post(Network(sample.two_territories()))
  number = post.send(west, east)
  carry(edit post, :pull, west, [number])
  carry(edit post, :push, box, [number])
  expect post.is_waiting_at(number, box)
  expect post.rebuild(without(box)) and post.is_waiting_at(number, west)
  expect not post.rebuild(without(east))
}

test "a rebuild leaves capsules where they are, with their waits, if their buildings still stand" {
  var post = Post(Network(sample.two_territories()))
  (boxed, pulled, flying) = (post.send(west, east), post.send(west, east), post.send(west, east))
  carry(edit post, :pull, west, [boxed, pulled])
  carry(edit post, :push, box, [boxed])
  expect post.blow(leg_of_jade(post, :pull, west), [flying])
  expect post.rebuild(without(hex.at(5, 5)))
  expect post.capsules[boxed].place == :waiting(box, 99 + 24 + 21)
  expect post.capsules[pulled].place == :waiting(jade, 99)
  expect post.capsules[flying].place == :riding(jade, 0)
}

test "a capsule that's carried back from a blower that's gone keeps its wait" {
  var post = Post(Network(sample.two_territories())), layout = sample.two_territories()
  number = post.send(west, east)
  carry(edit post, :pull, west, [number])
  for _ in 0..100 { post.tick() }
  layout.put(jade, :tube)
  layout.put(box, :tube)
  expect post.rebuild(Network(layout)) and post.capsules[number].place == :waiting(west, 24 + 70)
}
