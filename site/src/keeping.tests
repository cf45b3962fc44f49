// My cup is kept in the browser, where any number of tabs may be working on it.
import json
import shading { vec2 }
import test_tabs { BrowserTab, open_tab }
import ./design { Design }
import ./grid
import ./vessel { Vessel }
import ./viewer { drag }

with test_tabs

fn kept_cup(tab: BrowserTab) -> Design {
  json.try_decode<Design>(tab.stored(:local, "own-cup") else "") else panic("no cup is kept")
}

fn Design.has_wall_at(self, x: F64, y: F64) -> Bool {
  not Vessel(@strokes).is_open(grid.cell_under(vec2(F32(x), F32(y))))
}

test "squeezing in an older tab doesn't wipe out a cup that was drawn in another" {
  set_time_limit(5m)
  (older, newer) = (open_tab("/"), open_tab("/"))
  newer.click("My cup")
  newer.click("Wall")
  drag(newer, (30.0, 70.0), (90.0, 70.0))
  expect kept_cup(newer).has_wall_at(60, 70)

  older.click("My cup")
  drag(older, (30.0, 30.0), (30.0, 30.0))
  expect kept_cup(newer).has_wall_at(60, 70)
}
