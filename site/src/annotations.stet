// Chooses what to sketch over the map in each frame.
import shading { white }
import ./draw/sketch { Ring, Sketch }
import ./rules/hex
import ./session
import ./tools

pub fn current() -> Sketch {
  var marks = Sketch()
  marks.followed = session.followed
  mark_work(edit marks)
  marks
}

// Work that's been ordered stays sketched until its tubes have emptied.
fn mark_work(edit marks: Sketch) {
  built = session.town.post.network
  if tools.preview is :network(proposed) {
    marks.add_change(built, proposed)
  } else if session.town.plan is some(plan) {
    marks.add_change(built, plan)
  }

  for pointed in [tools.hovered, tools.dragged_from] {
    if pointed is some(cell) and (built.layout.sites.has(cell) or cell == tools.cursor) {
      marks.add_ring(Ring { at: hex.center(cell), radius: 0.62, color: white })
    }
  }
}
