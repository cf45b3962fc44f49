// Walls, places and limits that several files of tests share.
import shading { Vec2, vec2 }
import ./cups { Cup }
import ./vessel { Brush, Coat, Stroke }

// The page always limits a sip. A test passes this to see all that one would draw.
pub const no_limit = Int.max_value()

// These reach a little past the cabin on every side.
pub fn anywhere(x: u8, y: u8) -> Vec2 { vec2(F32(x) * 0.6 - 4, F32(y) * 0.4 - 4) }

// A wall along each path. They're all drawn before any is painted, since a new wall is bare.
pub fn coated_walls(paths: [List<Vec2>], coat: Coat) -> List<Stroke> {
  var cup = Cup.own.design()
  for brush in [Brush.wall, :paint(coat)] {
    for path in paths { cup.trace(brush, path) }
  }

  cup.strokes
}

// The eraser's stroke that leaves only this much of a wall. If the wall runs from left to right,
// that's of its upper side.
pub fn shaving(start: Vec2, end: Vec2, thickness: F32) -> Stroke {
  along = (end - start).normalize_or_zero()
  aside = vec2(-along.y, along.x) * (thickness - vessel.wall_radius + vessel.radius(:eraser))
  Stroke { brush: :eraser, start: start + aside, end: end + aside }
}

pub fn shaved_wall(start: Vec2, end: Vec2, thickness: F32) -> List<Stroke> {
  [Stroke { brush: :wall, start, end }, shaving(start, end, thickness)]
}

// ## Generated drawings

pub type Percent = Int where 0 <= it <= 100
pub type Mark = wall | eraser | shaved(Percent)

// Its ends are given as steps across and down a patch of the cabin.
pub data Scribble { mark: Mark, start: (Percent, Percent), end: (Percent, Percent) }

pub data Patch { corner: Vec2, steps_per_cell: Vec2 }

fn Patch.place_of(self, steps: (Percent, Percent)) -> Vec2 {
  @corner + vec2(F32(steps.0), F32(steps.1)) / @steps_per_cell
}

pub fn Patch.strokes_of(self, scribbles: [Scribble]) -> List<Stroke> {
  var strokes = List<Stroke>()
  for scribble in scribbles {
    (start, end) = (@place_of(scribble.start), @place_of(scribble.end))
    match scribble.mark {
      :wall => strokes.push(Stroke { brush: :wall, start, end })
      :eraser => strokes.push(Stroke { brush: :eraser, start, end })
      :shaved(percent) => strokes.append(shaved_wall(start, end, F32(percent) / 70))
    }
  }

  strokes
}
