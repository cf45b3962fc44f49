import shading { vec2 }

fn paths(cup: Design) -> List<Text> { patches(cup).map(patch => patch.path) }

test "a dot of wall is drawn in its coat, and neither paint alone nor a rubbed-out wall is" {
  dot = [vec2(20, 30), vec2(20, 30)]
  shape = "M19 28H21v1H19zM18 29H22v1H18zM18 30H22v1H18zM19 31H21v1H19z"
  var cup = Design { lip: vec2(101, 45), spout: vec2(58, 45) }
  cup.trace(:paint(:loving), [vec2(60, 60), vec2(70, 60)])
  cup.trace(:wall, [vec2(20, 0), vec2(70, 0)])
  expect paths(cup) == ["", "", ""]

  cup.trace(:wall, dot)
  expect paths(cup) == [shape, "", ""]
  cup.trace(:paint(:loving), dot)
  expect paths(cup) == ["", shape, ""]
  cup.trace(:paint(:shedding), dot)
  expect paths(cup) == ["", "", shape]
  cup.trace(:eraser, dot)
  expect paths(cup) == ["", "", ""]
}
