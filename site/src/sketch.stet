// A cup's walls as SVG paths, for its small picture. A path's units are cells.
import ./design { Design }
import ./grid
import ./sight/outlines
import ./vessel { Coat, Vessel }

pub data Patch { key coat: Coat, path: Text }

// It's made from the cells and not the strokes, so what's been rubbed out or painted over is gone.
pub fn patches(cup: Design) -> List<Patch> {
  walls = Vessel(cup.strokes)
  distances = outlines.of(walls)
  Coat.all.map(coat => Patch {
    coat,
    path: path_over(
      cell => distances[cell] <= 0 and walls.coats[cell] == coat and not vessel.is_hull(cell)
    ),
  })
}

// A rectangle for each run of such cells along a row.
fn path_over(is_covered: fn(grid.Cell) -> Bool) -> Text {
  var path = ""
  for y in 0..grid.height {
    var start = 0
    for x in 0..=grid.width {
      if x < grid.width and is_covered(grid.cell_at(x, y)) { continue }
      if start < x { path.add("M{start} {y}H{x}v1H{start}z") }
      start = x + 1
    }
  }

  path
}
