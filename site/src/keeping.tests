// My cup is kept in the browser, where any number of tabs may be working on it.
import json
import random
import shading { vec2 }
import test_tabs { BrowserTab, open_tab, wait }
import ./cups { Cup }
import ./design { Design }
import ./grid
import ./vessel { Vessel }
import ./viewer { drag, point_at }

with test_tabs

fn kept_cup(tab: BrowserTab) -> Design {
  text = tab.stored(:local, "own-cup") else return Cup.own.design()
  json.try_decode<Design>(text) else panic("the kept cup can't be read")
}

fn Design.has_wall_at(self, x: F64, y: F64) -> Bool {
  not Vessel(@strokes).is_open(grid.cell_under(vec2(F32(x), F32(y))))
}

test "squeezing in an older tab doesn't wipe out a cup that was drawn in another" {
  set_time_limit(5m)
  (older, newer) = (open_tab("/"), open_tab("/"))
  newer.click("My cup")
  newer.click("Wall")
  drag(newer, (30.0, 70.0), (90.0, 70.0))
  expect kept_cup(newer).has_wall_at(60, 70)

  older.click("My cup")
  drag(older, (30.0, 30.0), (30.0, 30.0))
  expect kept_cup(newer).has_wall_at(60, 70)
}

test "a stray touch of a ready-made cup doesn't wipe out a cup that was drawn earlier" {
  set_time_limit(5m)
  tab = open_tab("/")
  tab.click("My cup")
  tab.click("Wall")
  drag(tab, (30.0, 70.0), (90.0, 70.0))
  drawn = kept_cup(tab)
  tab.reload()

  tab.click("Loving")
  drag(tab, (120.0, 10.0), (120.0, 10.0))
  tab.reload()
  expect kept_cup(tab).has_wall_at(60, 70) and kept_cup(tab) == drawn
}

// None of these takes a wall away, and the first three draw one.
type Deed = draw | draw_and_leave | draw_try_and_leave | squeeze | blow | undo_and_redo | reload

fn press_with(tab: BrowserTab, tool: Str, x: F64, y: F64) {
  tab.click(tool)
  point_at(tab, x, y)
  tab.pointer_down()
  wait(50ms)
}

fn perform(tab: BrowserTab, deed: Deed, x: F64) {
  tab.click("My cup")
  wait(50ms)
  match deed {
    :draw | :draw_and_leave | :draw_try_and_leave => {
      press_with(tab, "Wall", x, 70)
      if deed == :draw_try_and_leave { tab.press_in("Run a trial", "enter") }
      if deed != :draw { tab.press_in("My cup", "arrowleft") }
      tab.pointer_up()
    }
    :squeeze | :blow => {
      press_with(tab, if deed == :blow { "Blow" } else { "Squeeze" }, x, 20)
      tab.pointer_up()
    }
    :undo_and_redo => for keys in ["control+z", "control+shift+z"] { tab.press(keys) }
    :reload => tab.reload()
  }

  wait(50ms)
}

// A browser is too slow to open for each generated input, so a few seeds shuffle every deed in
// each tab.
test "whatever is done in two tabs, in any order, every wall that's drawn is kept" {
  set_time_limit(5m)
  tabs = [open_tab("/"), open_tab("/")]
  var turns = Deed.all.flat_map(deed => [(0, deed), (1, deed)]), rng = random.new(each(1, 2, 3))
  rng.shuffle(edit turns)

  var drawn = List<F64>()
  for k, (which, deed) in turns {
    x = 10.0 + 9.0 * F64(k)
    tabs[1 - which].hide()
    tabs[which].show()
    perform(tabs[which], deed, x)
    if deed is :draw | :draw_and_leave | :draw_try_and_leave { drawn.push(x) }
    expect drawn.all(wall => kept_cup(tabs[which]).has_wall_at(wall, 70))
  }
}

test "a stroke is kept however it's ended" {
  set_time_limit(5m)
  tab = open_tab("/")
  perform(tab, each(Deed.draw, Deed.draw_and_leave, Deed.draw_try_and_leave), 40)
  expect kept_cup(tab).has_wall_at(40, 70)
}

test "a tab that slept through another's save catches up when it's shown" {
  set_time_limit(5m)
  tab = open_tab("/")
  tab.hide()
  var cup = Cup.own.design()
  cup.trace(:wall, [vec2(30, 20), vec2(90, 20)])
  tab.store(:local, "own-cup", json.encode(cup), is_heard: false)
  tab.show()
  perform(tab, :draw, 40)
  expect kept_cup(tab).has_wall_at(60, 20) and kept_cup(tab).has_wall_at(40, 70)
}

test "walls that couldn't be saved stay in the cup, and are saved once there's room" {
  set_time_limit(5m)
  tab = open_tab("/")
  perform(tab, :draw, 20)
  tab.set_storage_full(true)
  for x in [40.0, 60.0] { perform(tab, :draw, x) }
  expect not kept_cup(tab).has_wall_at(40, 70)
  expect tab.is_visible("Your changes couldn't be saved on this device.")

  tab.set_storage_full(false)
  perform(tab, :draw, 80)
  expect [20.0, 40.0, 60.0, 80.0].all(x => kept_cup(tab).has_wall_at(x, 70))
}

test "Undo, Redo and a new cup are each kept, by button or by key" {
  set_time_limit(5m)
  by_key = each(false, true)
  tab = open_tab("/")
  perform(tab, :draw, 40)
  tab.click("Start a new cup")
  wait(50ms)
  expect kept_cup(tab) == Cup.own.design()

  if by_key { tab.press("control+z") } else { tab.click("Undo") }
  wait(50ms)
  expect kept_cup(tab).has_wall_at(40, 70)

  if by_key { tab.press("control+shift+z") } else { tab.click("Redo") }
  wait(50ms)
  expect kept_cup(tab) == Cup.own.design()
}
