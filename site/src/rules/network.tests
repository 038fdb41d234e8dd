import ./sample { box, cobalt, east, fork, island, jade, south, west }

test "each blower has a path to each of its stops, and none past a transfer box" {
  ends = Network(sample.two_territories()).paths.map(way => (way.blower(), way.stop()))
  expect ends == [(jade, west), (jade, south), (jade, box), (cobalt, box), (cobalt, east)]
}

test "a survey finds whose each tube is, and where it forks" {
  tubes = Network(sample.two_territories())
  expect tubes.owner(fork) == jade and tubes.owner(box) is none
  expect tubes.livery(east) == :cobalt and tubes.livery(island) is none
  expect tubes.branches(fork) == [hex.at(5, 4), hex.at(5, 5)]
  expect tubes.upstream(hex.at(10, 4)) == [hex.at(10, 4), hex.at(11, 4)]
}

test "a path goes cell by cell along its tubes, and a dead end has none" {
  var layout = sample.two_territories()
  layout.join([hex.at(9, 4), hex.at(9, 5), hex.at(9, 6)])
  paths = Network(layout).paths
  expect paths.size == 5
  expect paths[1].cells
    == List.filled_by(7, k => hex.at(12 - k, 4)) + [hex.at(5, 5), hex.at(5, 6), south]
}
