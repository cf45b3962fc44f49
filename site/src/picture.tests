// The picture that the GPU draws, held against what the cup and the drink do.
import math { pi }
import shading { Vec2, vec2 }
import test_tabs { BrowserTab, css, wait }
import ./cups { Cup }
import ./design { Design }
import ./hand { Tool }
import ./logbook { Report }
import ./samples { coated_walls }
import ./viewer {
  Hue, color_at, develop, drag, draw, figures, hue_at, open_cabin, open_my_cup, open_on, point_at,
  store_as_older_page, touch, trial_status,
}
import ./world { Order, World }

with test_tabs

// ## The cup and the drink

// How many places along 30 cells of a row are much paler than the one before.
fn count_specks(tab: BrowserTab, left: F64, y: F64) -> Int {
  reds = List.filled_by(100, k => color_at(tab, left + F64(k) * 0.3, y).r)
  List.filled_by(99, k => reds[k + 1] - reds[k]).count(rise => rise > 35)
}

test "the first cup is drawn with its coats, and its drink creeps to the lip" {
  set_time_limit(5m)
  tab = open_cabin()
  develop(tab)
  expect hue_at(tab, 76, 35) == :green and hue_at(tab, 29.6, 30.4) == :orange
  expect hue_at(tab, 95, 45) == :dark

  wait(5s)
  develop(tab)
  expect hue_at(tab, 95, 45) == :aqua and hue_at(tab, 40, 45) == :dark
  expect count_specks(tab, 62, 45) >= 1
  expect figures(tab).served == 200 and figures(tab).at_lip >= 198
  expect trial_status(tab) == ["Letting it find its shape"]
}

test "walls are drawn, painted, erased and undone under the pointer" {
  set_time_limit(5m)
  tab = open_cabin()
  tab.click("My cup")
  draw(tab, :wall, [(20.0, 70.0), (90.0, 70.0)])
  draw(tab, :loving, [(25.0, 66.0), (35.0, 66.0)])
  tab.press("5")
  drag(tab, (45.0, 74.0), (55.0, 74.0))
  touch(tab, :eraser, (80.0, 70.0))
  develop(tab)
  expect hue_at(tab, 30, 68.4) == :green and hue_at(tab, 30, 71.5) == :pale
  expect hue_at(tab, 50, 68.4) == :pale and hue_at(tab, 50, 71.5) == :orange
  expect hue_at(tab, 80, 68.4) == :dark

  tab.click("Undo")
  develop(tab)
  expect hue_at(tab, 80, 68.4) == :pale
}

test "thrust and bumps move a still blob, and nothing else does" {
  set_time_limit(5m)
  tab = open_cabin()
  tab.click("My cup")
  drag(tab, (50.0, 35.0), (50.0, 35.0), time: 300ms)
  wait(1s)
  develop(tab)
  expect hue_at(tab, 50, 35) == :violet and hue_at(tab, 100, 86.5) == :dark

  tab.click("Make the drink fall down")
  wait(1s)
  develop(tab)
  expect hue_at(tab, 50, 35) == :dark and hue_at(tab, 50, 50) == :violet
  expect hue_at(tab, 100, 86.5) == :orange
  expect tab.attribute("Make the drink fall down", "aria-pressed") == "true"

  tab.click("Off")
  tab.click("Bump")
  wait(500ms)
  develop(tab)
  expect hue_at(tab, 50, 66) == :dark and hue_at(tab, 29, 82) == :violet
}

test "each bump throws a blob a new way" {
  set_time_limit(10m)

  // It goes down and to the left, then nearly straight up, then down and to the right.
  ways = [(60.0, 56.0), (73.0, 29.0), (82.0, 58.0)]
  tab = open_my_cup(has_gpu: true)
  for way in ways {
    tab.click("Mop")
    drag(tab, (72.0, 45.0), (72.0, 45.0), time: 500ms)
    wait(2s)
    tab.click("Bump")
    wait(300ms)
    develop(tab)
    expect ways.filter(((x, y)) => hue_at(tab, x, y) == :violet) == [way]
  }
}

test "a stranded drink is blue, and the Earth is in the window" {
  set_time_limit(5m)
  tab = open_cabin()
  tab.click("Earth mug")
  wait(2500ms)
  develop(tab)
  expect hue_at(tab, 68, 68) == :blue and figures(tab).stranded == figures(tab).served
  expect hue_at(tab, 112, 11) == :dark and hue_at(tab, 128, 20) != :dark
}

test "the drink outlasts the loss of the GPU" {
  set_time_limit(5m)
  tab = open_cabin()
  tab.click("My cup")
  drag(tab, (50.0, 35.0), (50.0, 35.0), time: 200ms)
  tab.lose_gpu(missing_for: 1s)
  wait(2200ms)
  develop(tab)
  expect hue_at(tab, 50, 35) == :violet
}

// ## The astronaut, the pouch and the rings

test "the astronaut hovers by the lip, and follows it when it's moved" {
  set_time_limit(5m)
  tab = open_cabin()
  tab.click("My cup")
  develop(tab)
  expect hue_at(tab, 118, 43) == :orange and hue_at(tab, 122, 52) == :pale
  expect hue_at(tab, 58, 43) == :dark

  touch(tab, :lip, (41.0, 45.0))
  wait(2s)
  develop(tab)
  expect hue_at(tab, 58, 43) == :orange and hue_at(tab, 118, 50) == :dark
}

test "the lip and the brush are marked, and the pouch comes to pour" {
  set_time_limit(5m)
  tab = open_cabin()
  tab.click("My cup")
  tab.click("Loving")
  point_at(tab, 40, 20)
  develop(tab)
  expect hue_at(tab, 98, 45) == :pink and hue_at(tab, 46, 20) == :green
  expect hue_at(tab, 69.4, 54.9) == :dark

  tab.click("Squeeze")
  point_at(tab, 80, 70)
  tab.pointer_down()
  wait(400ms)
  develop(tab)
  expect hue_at(tab, 69.4, 54.9) == :pale
}

test "the pouch goes on pouring into a narrow straw, until a bump calls the trial off" {
  set_time_limit(5m)
  tab = open_cabin()
  tab.click("My cup")
  for tool in [Tool.wall, :loving] {
    for y in [41.5, 48.5] { draw(tab, tool, [(20.0, y), (110.0, y)]) }
  }

  touch(tab, :lip, (110.0, 45.0))
  touch(tab, :squeeze, (40.0, 45.0))
  tab.click("Run a trial")
  wait(6s)
  develop(tab)
  expect hue_at(tab, 29.4, 29.9) == :pale and tab.is_visible("Squeezing in 200 mL")
  expect tab.attribute(css("progress"), "value") == "11"

  tab.click("Bump")
  wait(2s)
  develop(tab)
  expect hue_at(tab, 29.4, 29.9) == :dark and figures(tab).served < 200
  expect trial_status(tab) == ["A trial is 200 mL, nine sips of up to 30 mL and a bump."]
}

test "the pointer's ring shows the tool that a key has just picked" {
  set_time_limit(5m)
  tab = open_cabin()
  tab.click("My cup")
  point_at(tab, 40, 20)
  tab.press("4")
  develop(tab)
  expect hue_at(tab, 46, 20) == :green and hue_at(tab, 43, 20) == :dark
}

// Some rings are dashed, so this looks at several places on it.
fn has_ring(tab: BrowserTab, x: F64, y: F64, radius: F64) -> Bool {
  List
      .filled_by(8, k => F64(k) * pi / 4.0)
      .count(angle => hue_at(tab, x + radius * angle.cos(), y + radius * angle.sin()) != :dark)
    >= 3
}

test "a still pointer's ring has the reach of any tool, picked between strokes or during one" {
  set_time_limit(5m)
  is_during_stroke = each(false, true)
  tab = open_cabin()
  tab.click("My cup")
  point_at(tab, 40, 20)
  for tool in Tool.all {
    tab.press("2")
    if is_during_stroke { tab.pointer_down() }
    tab.press("{Int(tool) + 1}")
    if is_during_stroke { tab.pointer_up() }
    develop(tab)
    expect has_ring(tab, 40, 20, F64(tool.reach()))
  }
}

// ## Gaps

// The corners of its neck are this far from each other.
fn cone(neck: F32) -> Design {
  (top, bottom) = (vec2(90, 45.5 - neck / 2), vec2(90, 45.5 + neck / 2))
  path = [vec2(110, 38), top, vec2(45, 25), vec2(45, 66), bottom, vec2(110, 53)]
  Design { strokes: coated_walls([path], :loving), lip: vec2(96, 45.5), spout: vec2(68, 45) }
}

fn box_whose_ends_overlap() -> Design {
  path = [vec2(80, 44), vec2(80, 25), vec2(40, 25), vec2(40, 65), vec2(80, 65), vec2(80, 47)]
  Design { strokes: coated_walls([path], :loving), lip: vec2(85.5, 45.5), spout: vec2(70, 45) }
}

test "where walls only just overlap, the picture shows a gap just if the drink gets through" {
  set_time_limit(10m)
  (cup, neck, drunk) = each<(Design, F64, Int)>(
    (cone(3), 90, 26),
    (cone(2.6), 90, 22),
    (cone(6), 90, 7),
    (cone(2), 90, 0),
    (box_whose_ends_overlap(), 80, 2),
  )

  tab = open_on(cup, has_gpu: true)
  develop(tab)
  across_the_neck = List.filled_by(19, k => hue_at(tab, neck - 2.5 + F64(k) / 4, 45.5))
  expect across_the_neck.all(hue => hue == :dark) == (drunk > 0)

  // A whole trial takes minutes in a tab that has a GPU.
  var state = World(cup)
  for order in [Order.choose(:own), :run_trial] { state.obey(order) }
  while state.running is not none { state.tick() }
  expect state.log.lines[0].report
    == Report { cup: "My cup 1", drunk, held: 200 - drunk, floating: 0 }
}

test "a sliver that the eraser leaves is plain to see, if it holds the drink back" {
  set_time_limit(5m)
  tab = open_cabin()
  tab.click("My cup")
  draw(tab, :wall, [(20.0, 60.2), (90.0, 60.2)])
  draw(tab, :eraser, [(20.0, 62.7), (90.0, 62.7)])
  tab.click("Squeeze")
  drag(tab, (70.0, 50.0), (70.0, 50.0), time: 300ms)
  tab.click("Make the drink fall down")
  wait(1500ms)
  develop(tab)
  expect hue_at(tab, 70, 55) == :blue and hue_at(tab, 70, 63) == :dark
  expect hue_at(tab, 40, 58.5) == :pale and hue_at(tab, 40, 60.5) == :dark
}

// ## Films

fn long_walls(heights: [F64], lip: Vec2) -> Design {
  strokes = coated_walls(heights.map(y => [vec2(10, F32(y)), vec2(134, F32(y))]), :loving)
  Design { strokes, lip, spout: vec2(58, 45) }
}

// A long wait is much quicker while there's no GPU to send each frame to.
fn develop_after(tab: BrowserTab, time: Duration) {
  tab.lose_gpu(missing_for: time - 3s)
  wait(time)
  develop(tab)
}

// Whether this hue is anywhere just above a level wall whose middle is at `y`.
fn has_on_top(tab: BrowserTab, hue: Hue, x: F64, y: F64) -> Bool {
  [2.2, 2.5, 3.0].any(height => hue_at(tab, x, y - height) == hue)
}

test "a drop far along a loving wall has an aqua film all the way to the lip, just if it's there" {
  set_time_limit(15m)

  // Half a cell lower, the film thins out too much before it gets there.
  (y, is_at_lip) = each((50.0, true), (50.5, false))
  tab = open_on(long_walls([y], lip: vec2(125, F32(y) - 3)), has_gpu: true)
  drag(tab, (25.0, y - 4), (25.0, y - 4), time: 333ms)
  develop_after(tab, 30s)
  expect figures(tab).at_lip == if is_at_lip { figures(tab).served } else { 0 }
  for x in 45..=121 by 2 { expect has_on_top(tab, :aqua, F64(x), y) == is_at_lip }

  // The coat still shows, and the other side is still dry.
  expect hue_at(tab, 80, y - 1.5) == :green and hue_at(tab, 80, y + 2.3) == :dark
}

test "a small drop that has spread along a loving wall is still in sight" {
  set_time_limit(15m)
  heights = [15.0, 35.25, 55.5, 75.75]
  tab = open_on(long_walls(heights, lip: vec2(101, 45)), has_gpu: true)
  for y in heights { drag(tab, (70.0, y - 4), (70.0, y - 4)) }
  develop_after(tab, 40s)
  expect figures(tab).stranded == figures(tab).served >= 20
  for y in heights {
    expect List.filled_by(20, k => 50.0 + F64(k) * 2).count(x => has_on_top(tab, :blue, x, y)) >= 5
  }
}

test "a drop is still in sight where the pouch is parked" {
  set_time_limit(5m)
  tab = open_on(Cup.own.design(), has_gpu: true)
  drag(tab, (14.0, 75.0), (14.0, 75.0))
  wait(3s)
  develop(tab)
  expect hue_at(tab, 14, 75) == :violet
}

test "a drop that's buried in a new wall is still in sight" {
  set_time_limit(5m)
  var cup = Cup.own.design()
  cup.trace(:wall, [vec2(45, 23), vec2(75, 23), vec2(75, 28), vec2(45, 28), vec2(45, 23)])
  tab = open_on(cup, has_gpu: true)
  drag(tab, (60.0, 25.5), (60.0, 25.5), time: 300ms)
  cup.trace(:wall, [vec2(45, 25.5), vec2(75, 25.5)])
  store_as_older_page(tab, cup)
  wait(2s)
  develop(tab)
  expect figures(tab).stranded >= 5 and hue_at(tab, 60, 25.5) == :blue
  expect hue_at(tab, 60, 21.6) == :pale and hue_at(tab, 60, 20.8) == :dark
}

test "the mug's floor is only damp, so its drink doesn't seem to lead to the rim" {
  set_time_limit(10m)
  tab = open_cabin()
  tab.click("Earth mug")
  develop_after(tab, 16s)
  along_the_floor = List.filled_by(25, k => hue_at(tab, 81.0 + F64(k) * 0.4, 75.7))
  expect along_the_floor.count(hue => hue == :blue) >= 5
  expect along_the_floor.count(hue => hue == :dark) >= 5
}
