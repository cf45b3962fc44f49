// What the drink does, held against the picture that the GPU draws of it.
import json
import shading { Vec2, vec2 }
import test_tabs { BrowserTab, wait }
import ./cups { Cup }
import ./design { Design }
import ./logbook { Report }
import ./viewer { Hue, develop, drag, figures, hue_at, open_cabin, open_on, store_as_older_page }
import ./world { Order, World }

with test_tabs

fn loving_cup(paths: [List<Vec2>], lip: Vec2, spout: Vec2) -> Design {
  var cup = Design { lip, spout }
  for path in paths { cup.trace(:wall, path) }
  for path in paths { cup.trace(:paint(:loving), path) }
  cup
}

// The corners of its neck are this far from each other.
fn cone(neck: F32) -> Design {
  (top, bottom) = (vec2(90, 45.5 - neck / 2), vec2(90, 45.5 + neck / 2))
  path = [vec2(110, 38), top, vec2(45, 25), vec2(45, 66), bottom, vec2(110, 53)]
  loving_cup([path], lip: vec2(96, 45.5), spout: vec2(68, 45))
}

fn box_whose_ends_overlap() -> Design {
  path = [vec2(80, 44), vec2(80, 25), vec2(40, 25), vec2(40, 65), vec2(80, 65), vec2(80, 47)]
  loving_cup([path], lip: vec2(85.5, 45.5), spout: vec2(70, 45))
}

test "where walls only just overlap, the picture shows a gap just if the drink gets through" {
  set_time_limit(10m)
  (cup, neck, drunk) = each<(Design, F64, Int)>(
    (cone(3), 90, 26),
    (cone(2.6), 90, 22),
    (cone(6), 90, 7),
    (cone(2), 90, 0),
    (box_whose_ends_overlap(), 80, 2),
  )

  tab = open_on(cup, has_gpu: true)
  develop(tab)
  across_the_neck = List.filled_by(19, k => hue_at(tab, neck - 2.5 + F64(k) / 4, 45.5))
  expect across_the_neck.all(hue => hue == :dark) == (drunk > 0)

  // A whole trial takes minutes in a tab that has a GPU.
  var state = World(cup)
  for order in [Order.choose(:own), :run_trial] { state.obey(order) }
  while state.running is not none { state.tick() }
  expect state.log.lines[0].report
    == Report { cup: "My cup 1", drunk, held: 200 - drunk, floating: 0 }
}

// ## Films

fn long_walls(heights: [F64], lip: Vec2) -> Design {
  loving_cup(heights.map(y => [vec2(10, F32(y)), vec2(134, F32(y))]), lip, spout: vec2(58, 45))
}

// A long wait is much quicker while there's no GPU to send each frame to.
fn develop_after(tab: BrowserTab, time: Duration) {
  tab.lose_gpu(missing_for: time - 3s)
  wait(time)
  develop(tab)
}

// Whether this hue is anywhere just above a level wall whose middle is at `y`.
fn has_on_top(tab: BrowserTab, hue: Hue, x: F64, y: F64) -> Bool {
  [2.2, 2.5, 3.0].any(height => hue_at(tab, x, y - height) == hue)
}

test "a drop far along a loving wall has an aqua film all the way to the lip, just if it's there" {
  set_time_limit(15m)

  // Half a cell lower, the film thins out too much before it gets there.
  (y, is_at_lip) = each((50.0, true), (50.5, false))
  tab = open_on(long_walls([y], lip: vec2(125, F32(y) - 3)), has_gpu: true)
  drag(tab, (25.0, y - 4), (25.0, y - 4), time: 333ms)
  develop_after(tab, 30s)
  expect figures(tab).at_lip == if is_at_lip { figures(tab).served } else { 0 }
  for x in 45..=121 by 2 { expect has_on_top(tab, :aqua, F64(x), y) == is_at_lip }

  // The coat still shows, and the other side is still dry.
  expect hue_at(tab, 80, y - 1.5) == :green and hue_at(tab, 80, y + 2.3) == :dark
}

test "a small drop that has spread along a loving wall is still in sight" {
  set_time_limit(15m)
  heights = [15.0, 35.25, 55.5, 75.75]
  tab = open_on(long_walls(heights, lip: vec2(101, 45)), has_gpu: true)
  for y in heights { drag(tab, (70.0, y - 4), (70.0, y - 4)) }
  develop_after(tab, 40s)
  expect figures(tab).stranded == figures(tab).served >= 20
  for y in heights {
    expect List.filled_by(20, k => 50.0 + F64(k) * 2).count(x => has_on_top(tab, :blue, x, y)) >= 5
  }
}

test "a drop is still in sight where the pouch is parked" {
  set_time_limit(5m)
  tab = open_on(Cup.own.design(), has_gpu: true)
  drag(tab, (14.0, 75.0), (14.0, 75.0))
  wait(3s)
  develop(tab)
  expect hue_at(tab, 14, 75) == :violet
}

test "a drop that's buried in a new wall is still in sight" {
  set_time_limit(5m)
  var cup = Cup.own.design()
  cup.trace(:wall, [vec2(45, 23), vec2(75, 23), vec2(75, 28), vec2(45, 28), vec2(45, 23)])
  tab = open_on(cup, has_gpu: true)
  drag(tab, (60.0, 25.5), (60.0, 25.5), time: 300ms)
  cup.trace(:wall, [vec2(45, 25.5), vec2(75, 25.5)])
  store_as_older_page(tab, cup)
  wait(2s)
  develop(tab)
  expect figures(tab).stranded >= 5 and hue_at(tab, 60, 25.5) == :blue
  expect hue_at(tab, 60, 21.6) == :pale and hue_at(tab, 60, 20.8) == :dark
}

test "the mug's floor is only damp, so its drink doesn't seem to lead to the rim" {
  set_time_limit(10m)
  tab = open_cabin()
  tab.click("Earth mug")
  develop_after(tab, 16s)
  along_the_floor = List.filled_by(25, k => hue_at(tab, 81.0 + F64(k) * 0.4, 75.7))
  expect along_the_floor.count(hue => hue == :blue) >= 5
  expect along_the_floor.count(hue => hue == :dark) >= 5
}
