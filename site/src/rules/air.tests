import ./path { Flow }

fn leg(cells: List<Cell>, flow: Flow) -> Leg { Leg { path: Path { cells }, flow } }

test "a blower can't pull while it pushes, or turn a switch until its last capsule is home" {
  var air = Air()
  expect air.launch(leg([0, 1, 2], :push), 3)

  // The switches turn for 24 ticks, the third capsule leaves 10 later, and it travels for 14.
  for _ in 0..48 {
    expect not air.launch(leg([0, 1, 2], :pull), 1)
    expect not air.launch(leg([0, 1, 37], :push), 1)
    expect air.switches[Inlet { from: 0, cell: 1 }].toward == 2
    air.tick()
  }

  expect air.launch(leg([0, 1, 37], :pull), 1)
  expect air.switches[Inlet { from: 0, cell: 1 }] == Switch { from: 2, toward: 37, settles_at: 72 }
}

test "two blowers can work one transfer box at once, but not one tube" {
  var air = Air()
  expect air.launch(leg([0, 1, 2], :push), 1)
  expect not air.launch(leg([4, 3, 2, 1], :push), 1)
  expect not air.launch(leg([2, 1], :push), 1)
  expect air.launch(leg([4, 3, 2], :pull), 1)
}

test "two blowers can drive volleys through one crossing, and neither opens the way for the other" {
  var air = Air()
  expect air.launch(leg([36, 37, 38], :push), 1) and air.launch(leg([1, 37, 74], :pull), 1)
  expect [36, 1].map(from => air.switches[Inlet { from, cell: 37 }].toward) == [38, 74]
}

test "one blower can't drive two paths, even if they share no tube" {
  var air = Air()
  expect air.launch(leg([1, 2, 3], :push), 1) and not air.launch(leg([1, 37, 74], :push), 1)
}

test "a path that passes under itself is opened both above and below" {
  var air = Air()
  expect air.launch(leg([36, 37, 38, 2, 37, 73], :push), 1)
  expect [36, 2].map(from => air.switches[Inlet { from, cell: 37 }].toward) == [38, 73]
}

test "a push carries capsules away from the blower, and a pull toward it" {
  push = Volley { leg: leg([0, 1, 2], :push), size: 2, leaves_at: 100 }
  pull = Volley { ..push, leg: leg([0, 1, 2], :pull) }
  expect (push.distance(0, 106), push.distance(1, 106)) == (6, 1)
  expect (pull.distance(0, 106), pull.distance(1, 106)) == (8, 13)
  expect [104, 105, 118, 119].map(now => push.is_moving(1, now)) == [false, true, true, false]
}
