// A cup as its maker drew it.
import json { Json }
import shading { Vec2, vec2 }
import ./grid
import ./vessel { Brush, Stroke }

// The drink is squeezed in at `spout`, and sipped at `lip`.
pub data Design { strokes: List<Stroke> = [], lip: Vec2, spout: Vec2 }
pub Design is Json

// Runs a brush through each of these places in turn.
pub fn Design.trace(edit self, brush: Brush, path: [Vec2]) {
  for k in 1..path.size {
    @strokes.push(Stroke { brush, start: path[k - 1], end: path[k] })
  }
}

// The nearest place that's clear of the cabin's padding.
pub fn inside_hull(place: Vec2) -> Vec2 {
  margin = vec2(vessel.hull_cells + 2, vessel.hull_cells + 2)
  place.max(margin).min(vec2(grid.width, grid.height) - margin)
}
