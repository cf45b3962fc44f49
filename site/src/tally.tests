import shading { vec2 }
import ./vessel { Stroke }

fn serve_column(edit liquid: Drink, x: Int, top: Int, cells: Int) {
  for y in top..top + cells { liquid.serve(grid.cell_at(x, y), full) }
}

test "each body counts as a whole, by what it touches" {
  walls = Vessel([Stroke { brush: :wall, start: vec2(20, 40), end: vec2(60, 40) }])
  var liquid = Drink()
  serve_column(edit liquid, 25, 42, 8)    // This hangs from the wall, and reaches the lip.
  serve_column(edit liquid, 35, 42, 12)   // This just hangs from the wall.
  serve_column(edit liquid, 45, 45, 20)   // This is clear of it.
  serve_column(edit liquid, 3, 45, 4)     // This rests on the cabin's padding, which isn't the cup.
  liquid.serve(grid.cell_at(35, 54), 99)  // This is the fringe of the second.

  tally = Tally.of(liquid, fates(liquid.amounts, walls, [grid.cell_at(25, 49)]))
  expect tally.at_lip == 8 * full and tally.stranded == 12 * full + 99
  expect tally.in_milliliters() == Tally { served: 11, at_lip: 2, stranded: 3, floating: 6 }
}

test "thirds of a milliliter still add up" {
  third = milliliter / 3
  tally = Tally { served: 3 * third, drunk: third, at_lip: third, floating: third }
  expect tally.in_milliliters() == Tally { served: 1, floating: 1 }
}
