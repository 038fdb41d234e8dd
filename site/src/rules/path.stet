// The ways that air can take.
import ./hex { Cell }

// A path runs from a blower, through tubes, to a stop, which is an office or a transfer box.
pub data Path { cells: List<Cell> } where cells.size >= 2 and has_no_repeats(cells)

fn has_no_repeats(cells: [Cell]) -> Bool {
  claim result == every later in 0..cells.size {
    every earlier in 0..later { cells[earlier] != cells[later] }
  }

  for at, cell in cells {
    if cells[..at].has(cell) { return false }
  }

  true
}

pub fn Path.blower(self) -> Cell { @cells[0] }
pub fn Path.stop(self) -> Cell { @cells[@cells.size - 1] }

// Two paths may end at one transfer box, which lets no air through, and still be apart.
pub fn Path.is_apart_from(self, other: Path) -> Bool {
  claim result == every here, cell in @cells {
    every there, other_cell in other.cells {
      cell != other_cell or (here == @cells.size - 1 and there == other.cells.size - 1)
    }
  }

  @cells.all(cell => not other.cells.has(cell) or (cell == @stop() and cell == other.stop()))
}

pub type Flow = push | pull

// One way along a path.
pub data Leg { path: Path, flow: Flow }

pub fn Leg.start(self) -> Cell {
  if @flow == :push { @path.blower() } else { @path.stop() }
}

pub fn Leg.end(self) -> Cell {
  if @flow == :push { @path.stop() } else { @path.blower() }
}
