// The walls as the pictures show them, which has to agree with what the drink feels.
import ../grid
import ../vessel { Vessel }
import ./gaps

// Any closed cell of an uncut wall is at least this far inside it.
const closed_depth: F32 = 0.6

// Each cell's distance from the walls, as the picture is to show them. It would blur a sliver away,
// so a cut cell is drawn as deep in wall as any other that stops the drink. It would also join
// walls that only just overlap, so a gap is drawn wherever the drink can pass between them.
pub fn of(walls: Vessel) -> List<F32> {
  var outline = copy walls.distances
  for cut, is_cut in walls.is_cut {
    if not is_cut { continue }
    for cell in grid.cells_around(grid.center(cut), 2.3) {
      from_cut = (grid.center(cell) - grid.center(cut)).length()
      outline[cell] = min(outline[cell], from_cut - closed_depth)
    }
  }

  gaps.show(edit outline, List.filled_by(grid.cell_count, cell => walls.is_open(cell)))
  outline
}
