// What the drink does, held against the picture that the GPU draws of it.
import json
import shading { Vec2, vec2 }
import test_tabs { BrowserTab, wait }
import ./design { Design }
import ./logbook { Report }
import ./viewer { develop, hue_at, open_cabin }
import ./world { Order, World }

with test_tabs

fn loving_cup(paths: [List<Vec2>], lip: Vec2, spout: Vec2) -> Design {
  var cup = Design { lip, spout }
  for path in paths { cup.trace(:wall, path) }
  for path in paths { cup.trace(:paint(:loving), path) }
  cup
}

fn open_on(cup: Design) -> BrowserTab {
  tab = open_cabin()
  tab.store(:local, "own-cup", json.encode(cup))
  tab.click("My cup")
  wait(50ms)
  tab
}

// The corners of its neck are this far from each other.
fn cone(neck: F32) -> Design {
  (top, bottom) = (vec2(90, 45.5 - neck / 2), vec2(90, 45.5 + neck / 2))
  path = [vec2(110, 38), top, vec2(45, 25), vec2(45, 66), bottom, vec2(110, 53)]
  loving_cup([path], lip: vec2(96, 45.5), spout: vec2(68, 45))
}

fn box_whose_ends_overlap() -> Design {
  path = [vec2(80, 44), vec2(80, 25), vec2(40, 25), vec2(40, 65), vec2(80, 65), vec2(80, 47)]
  loving_cup([path], lip: vec2(85.5, 45.5), spout: vec2(70, 45))
}

test "where walls only just overlap, the picture shows a gap just if the drink gets through" {
  set_time_limit(10m)
  (cup, neck, drunk) = each<(Design, F64, Int)>(
    (cone(3), 90, 26),
    (cone(2.6), 90, 22),
    (cone(6), 90, 7),
    (cone(2), 90, 0),
    (box_whose_ends_overlap(), 80, 2),
  )

  tab = open_on(cup)
  develop(tab)
  across_the_neck = List.filled_by(19, k => hue_at(tab, neck - 2.5 + F64(k) / 4, 45.5))
  expect across_the_neck.all(hue => hue == :dark) == (drunk > 0)

  // A whole trial takes minutes in a tab that has a GPU.
  var state = World(cup)
  for order in [Order.choose(:own), :run_trial] { state.obey(order) }
  while state.running is not none { state.tick() }
  expect state.log.lines[0].report
    == Report { cup: "My cup 1", drunk, held: 200 - drunk, floating: 0 }
}
