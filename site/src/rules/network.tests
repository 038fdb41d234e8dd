import ./sample { box, cobalt, east, fork, island, jade, south, west }

test "each blower has a path to each of its stops, and none past a transfer box" {
  ends = Network(sample.two_territories()).paths.map(way => (way.blower(), way.stop()))
  expect ends == [(jade, west), (jade, south), (jade, box), (cobalt, box), (cobalt, east)]
}

test "a survey finds whose each tube is, and where it forks" {
  tubes = Network(sample.two_territories())
  expect tubes.owner(fork) == jade and tubes.owner(box) is none
  expect tubes.livery(east) == :cobalt and tubes.livery(island) is none
  expect tubes.branches(Spot { cell: fork }) == [hex.at(5, 4), hex.at(5, 5)]
  expect tubes.upstream(hex.at(10, 4)) == [hex.at(10, 4), hex.at(11, 4)]
}

test "a path goes cell by cell along its tubes, and a dead end has none" {
  var layout = sample.two_territories()
  layout.join([hex.at(9, 4), hex.at(9, 5), hex.at(9, 6)])
  paths = Network(layout).paths
  expect paths.size == 5
  expect paths[1].cells
    == List.filled_by(7, k => hex.at(12 - k, 4)) + [hex.at(5, 5), hex.at(5, 6), south]
}

test "at a crossing, each blower's air keeps to its own tube" {
  var layout = sample.two_territories()
  (rose, crossing, office) = (hex.at(8, 5), hex.at(5, 5), hex.at(4, 5))
  layout.put(rose, :blower(:rose))
  layout.put(office, :office)
  layout.join(sample.along_row(5, 8, 4))
  tubes = Network(layout)
  expect tubes.paths
    == Network(sample.two_territories()).paths + [Path { cells: sample.along_row(5, 8, 4) }]
  expect tubes.owner(crossing) == jade and tubes.owner(crossing, level: :lower) == rose
  expect tubes.branches(Spot { cell: crossing }) == [hex.at(5, 6)]
  expect tubes.branches(Spot { cell: crossing, level: :lower }) == [office]
  expect tubes.livery(office) == :rose and not tubes.open_tubes().has(crossing)
}

test "a path can pass under itself, and is traced back the same way" {
  var layout = Layout()
  cells = [(2, 4), (3, 4), (4, 4), (5, 4), (5, 3), (4, 3), (4, 4), (3, 5), (3, 6)].map(
    ((column, row)) => hex.at(column, row)
  )
  layout.put(cells[0], :blower(:jade))
  layout.put(cells[8], :office)
  layout.join(cells)
  tubes = Network(layout)
  expect tubes.paths == [Path { cells }] and tubes.upstream(cells[7]) == cells[1..8].reversed()
}
