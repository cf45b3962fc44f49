// My cup is kept in the browser, where any number of tabs may be working on it.
import json
import random
import shading { vec2 }
import test_tabs { BrowserTab, css, open_blank_tab, open_tab, wait }
import ./cups { Cup }
import ./design { Design }
import ./grid
import ./hand { Tool }
import ./vessel { Vessel }
import ./viewer { drag, point_at }

with test_tabs

pub const unsaved_notice = "Your changes couldn't be saved on this device."

pub fn kept_cup(tab: BrowserTab) -> Design {
  text = tab.stored(:local, "own-cup") else return Cup.own.design()
  json.try_decode<Design>(text) else panic("the kept cup can't be read")
}

fn Design.has_wall_at(self, x: F64, y: F64) -> Bool {
  not Vessel(@strokes).is_open(grid.cell_under(vec2(F32(x), F32(y))))
}

test "squeezing in an older tab doesn't wipe out a cup that was drawn in another" {
  set_time_limit(5m)
  (older, newer) = (open_tab("/"), open_tab("/"))
  newer.click("My cup")
  newer.click("Wall")
  drag(newer, (30.0, 70.0), (90.0, 70.0))
  expect kept_cup(newer).has_wall_at(60, 70)

  older.click("My cup")
  drag(older, (30.0, 30.0), (30.0, 30.0))
  expect kept_cup(newer).has_wall_at(60, 70)
}

test "a stray touch of a ready-made cup doesn't wipe out a cup that was drawn earlier" {
  set_time_limit(5m)
  tab = open_tab("/")
  tab.click("My cup")
  tab.click("Wall")
  drag(tab, (30.0, 70.0), (90.0, 70.0))
  drawn = kept_cup(tab)
  tab.reload()

  touch_with(tab, :loving)
  tab.reload()
  expect kept_cup(tab).has_wall_at(60, 70) and kept_cup(tab) == drawn
}

// None of these takes a wall away, and the first three draw one.
type Deed = draw | draw_and_leave | draw_try_and_leave | squeeze | blow | undo_and_redo | reload

fn press_with(tab: BrowserTab, tool: Str, x: F64, y: F64) {
  tab.click(tool)
  point_at(tab, x, y)
  tab.pointer_down()
  wait(50ms)
}

fn perform(tab: BrowserTab, deed: Deed, x: F64) {
  tab.click("My cup")
  wait(50ms)
  match deed {
    :draw | :draw_and_leave | :draw_try_and_leave => {
      press_with(tab, "Wall", x, 70)
      if deed == :draw_try_and_leave { tab.press_in("Run a trial", "enter") }
      if deed != :draw { tab.press_in("My cup", "arrowleft") }
      tab.pointer_up()
    }
    :squeeze | :blow => {
      press_with(tab, if deed == :blow { "Blow" } else { "Squeeze" }, x, 20)
      tab.pointer_up()
    }
    :undo_and_redo => for keys in ["control+z", "control+shift+z"] { tab.press(keys) }
    :reload => tab.reload()
  }

  wait(50ms)
}

// A browser is too slow to open for each generated input, so a few seeds shuffle every deed in
// each tab.
test "whatever is done in two tabs, in any order, every wall that's drawn is kept" {
  set_time_limit(5m)
  tabs = [open_tab("/"), open_tab("/")]
  var turns = Deed.all.flat_map(deed => [(0, deed), (1, deed)]), rng = random.new(each(1, 2, 3))
  rng.shuffle(edit turns)

  var drawn = List<F64>()
  for k, (which, deed) in turns {
    x = 10.0 + 9.0 * F64(k)
    tabs[1 - which].hide()
    tabs[which].show()
    perform(tabs[which], deed, x)
    if deed is :draw | :draw_and_leave | :draw_try_and_leave { drawn.push(x) }
    expect drawn.all(wall => kept_cup(tabs[which]).has_wall_at(wall, 70))
  }
}

test "a stroke is kept however it's ended" {
  set_time_limit(5m)
  tab = open_tab("/")
  perform(tab, each(Deed.draw, Deed.draw_and_leave, Deed.draw_try_and_leave), 40)
  expect kept_cup(tab).has_wall_at(40, 70)
}

test "a tab that slept through another's save catches up when it's shown" {
  set_time_limit(5m)
  tab = open_tab("/")
  tab.hide()
  var cup = Cup.own.design()
  cup.trace(:wall, [vec2(30, 20), vec2(90, 20)])
  tab.store(:local, "own-cup", json.encode(cup), is_heard: false)
  tab.show()
  perform(tab, :draw, 40)
  expect kept_cup(tab).has_wall_at(60, 20) and kept_cup(tab).has_wall_at(40, 70)
}

test "walls that couldn't be saved stay in the cup, and are saved once there's room" {
  set_time_limit(5m)
  tab = open_tab("/")
  perform(tab, :draw, 20)
  tab.set_storage_full(true)
  for x in [40.0, 60.0] { perform(tab, :draw, x) }
  expect not kept_cup(tab).has_wall_at(40, 70)
  expect tab.is_visible(unsaved_notice)

  tab.set_storage_full(false)
  perform(tab, :draw, 80)
  expect [20.0, 40.0, 60.0, 80.0].all(x => kept_cup(tab).has_wall_at(x, 70))
}

// What a tab does while storage is short. Its save either fails, or there's just room for it.
type Try = draw(fits: Bool) | squeeze(fits: Bool)

// The first tab draws a wall that doesn't fit. Then the other does anything at all, and then either
// is the first to find room.
test "once there's room, the newest drawing is kept, whichever tab drew it, and no notice stays" {
  set_time_limit(10m)
  then = each<Try>(:draw(true), :draw(false), :squeeze(true), :squeeze(false))
  first_with_room = each(0, 1)
  tabs = [open_tab("/"), open_tab("/")]
  perform(tabs[0], :draw, 20)
  tabs[0].set_storage_full(true)
  perform(tabs[0], :draw, 40)

  tabs[1].set_storage_full(then is :draw(false) | :squeeze(false))
  perform(tabs[1], if then is :draw(_) { :draw } else { :squeeze }, 60)
  tabs[1 - first_with_room].hide()
  for which in [first_with_room, 1 - first_with_room] {
    tabs[which].set_storage_full(false)
    wait(6s)
  }

  newest = if then is :draw(_) { [20.0, 60.0] } else { [20.0, 40.0] }
  expect walls_of(kept_cup(tabs[0])) == newest

  // What a tab saves next shows what it had.
  for tab in tabs {
    tab.show()
    expect not tab.is_visible(unsaved_notice)
    perform(tab, :squeeze, 100)
    expect walls_of(kept_cup(tab)) == newest
  }

  // A wall that gave way to a newer drawing isn't lost.
  if then is :draw(_) {
    tabs[0].click("Undo")
    wait(50ms)
    expect walls_of(kept_cup(tabs[0])) == [20.0, 40.0]
  }
}

fn walls_of(cup: Design) -> List<F64> { [20.0, 40.0, 60.0].filter(x => cup.has_wall_at(x, 70)) }

test "a late save spares a drawing that it hasn't heard of, but not an empty space" {
  set_time_limit(5m)
  tab = open_tab("/")
  perform(tab, :draw, 20)
  tab.set_storage_full(true)
  perform(tab, :draw, 40)

  var other = Cup.own.design()
  other.trace(:wall, [vec2(60, 70), vec2(60, 70)])
  is_cleared = each(false, true)
  text: Text? = if is_cleared { none } else { json.encode(other) }
  tab.store(:local, "own-cup", text, is_heard: each(true, false))
  tab.set_storage_full(false)
  wait(10s)
  expect walls_of(kept_cup(tab)) == if is_cleared { [20.0, 40.0] } else { [60.0] }
  expect not tab.is_visible(unsaved_notice)
}

test "a late save doesn't cut short a stroke that's under way in another tab" {
  set_time_limit(5m)
  (first, second) = (open_tab("/"), open_tab("/"))
  first.set_storage_full(true)
  perform(first, :draw, 20)
  second.click("My cup")
  press_with(second, "Wall", 40, 70)
  first.set_storage_full(false)
  wait(10s)
  expect not first.is_visible(unsaved_notice)

  point_at(second, 60, 70)
  second.pointer_up()
  wait(50ms)
  expect walls_of(kept_cup(first)) == [40.0, 60.0]
}

test "Undo, Redo and a new cup are each kept, by button or by key" {
  set_time_limit(5m)
  by_key = each(false, true)
  tab = open_tab("/")
  perform(tab, :draw, 40)
  tab.click("Start a new cup")
  wait(50ms)
  expect kept_cup(tab) == Cup.own.design()

  if by_key { tab.press("control+z") } else { tab.click("Undo") }
  wait(50ms)
  expect kept_cup(tab).has_wall_at(40, 70)

  if by_key { tab.press("control+shift+z") } else { tab.click("Redo") }
  wait(50ms)
  expect kept_cup(tab) == Cup.own.design()
}

// ## Asking before My cup is replaced

const about_the_teardrop = "Replace My cup with a copy of the Teardrop?"
const about_an_empty_cup = "Replace My cup with an empty cup?"

pub fn questions(tab: BrowserTab) -> List<Text> { tab.texts(css("dialog h2")) }

pub fn is_showing(tab: BrowserTab, cup: Cup) -> Bool { tab.texts(css(".lesson")) == [cup.lesson()] }

pub fn answer(tab: BrowserTab, button: Str) {
  tab.click(button)
  wait(50ms)
  expect questions(tab).is_empty()
}

pub fn touch_with(tab: BrowserTab, tool: Tool) {
  press_with(tab, tool.title, 120, 10)
  tab.pointer_up()
  wait(50ms)
}

// Returns My cup, as it's then kept.
fn draw_in_my_cup(tab: BrowserTab, y: F64 = 70) -> Design {
  tab.click("My cup")
  tab.click("Wall")
  drag(tab, (30.0, y), (90.0, y))
  expect kept_cup(tab).has_wall_at(60, y)
  kept_cup(tab)
}

test "each tool that changes a cup asks first, as does a new cup, and My cup can be kept" {
  set_time_limit(5m)
  way_to_keep = each("click", "escape", "enter", "reload")
  tab = open_tab("/")
  drawn = draw_in_my_cup(tab)
  tab.reload()
  for chosen in [some(Tool.wall), :loving, :shedding, :eraser, :lip, none] {
    wait(50ms)
    expect tab.is_visible("Stop the trial")
    if chosen is some(tool) { touch_with(tab, tool) } else { tab.click("Start a new cup") }
    wait(50ms)
    expect questions(tab) == [if chosen is none { about_an_empty_cup } else { about_the_teardrop }]
    expect tab.is_focused("Keep my cup") and kept_cup(tab) == drawn

    match way_to_keep {
      "click" => tab.click("Keep my cup")
      "reload" => tab.reload()
      else => tab.press(way_to_keep)
    }

    wait(50ms)
    expect questions(tab).is_empty() and is_showing(tab, :teardrop) and kept_cup(tab) == drawn
    if way_to_keep != "reload" { tab.click("Run a trial") }
  }

  tab.reload()
  expect kept_cup(tab) == drawn
}

test "replacing My cup shows and saves the copy, without the touch, and is one step to undo" {
  set_time_limit(5m)
  tab = open_tab("/")
  drawn = draw_in_my_cup(tab)
  tab.reload()
  touch_with(tab, :wall)
  answer(tab, "Replace it")
  expect is_showing(tab, :own) and kept_cup(tab) == Cup.teardrop.design()

  undoes = each(true, false)
  if undoes { tab.click("Undo") } else { tab.reload() }
  wait(50ms)
  expect kept_cup(tab) == if undoes { drawn } else { Cup.teardrop.design() }
}

test "the question names the cup on show, and can be answered by keyboard" {
  set_time_limit(5m)
  tab = open_tab("/")
  drawn = draw_in_my_cup(tab)
  tab.click("Earth mug")
  touch_with(tab, :lip)
  expect questions(tab) == ["Replace My cup with a copy of the Earth mug?"]

  // The page's shortcuts are no answer.
  for key in ["m", "control+z", "escape"] {
    expect questions(tab).size == 1
    tab.press(key)
    wait(50ms)
  }

  tab.press_in("Start a new cup", "enter")
  wait(50ms)
  for key in ["tab", "enter"] { tab.press(key) }
  wait(50ms)
  expect is_showing(tab, :own) and kept_cup(tab) == Cup.own.design()

  tab.press("control+z")
  wait(50ms)
  expect kept_cup(tab) == drawn
}

test "nothing is asked on a first visit, or of a cup that's on show" {
  set_time_limit(5m)
  tab = open_tab("/")
  tab.click("Wall")
  for y in [80.0, 10.0] {
    drag(tab, (20.0, y), (40.0, y))
    expect questions(tab).is_empty() and is_showing(tab, :own)
    expect kept_cup(tab).has_wall_at(30, y) and kept_cup(tab).has_wall_at(100, 40)
  }
}

test "a wall that was drawn in another tab is asked about, and is kept in both" {
  set_time_limit(5m)
  (first, second) = (open_tab("/"), open_tab("/"))
  drawn = draw_in_my_cup(second)
  touch_with(first, :eraser)
  expect questions(first) == [about_the_teardrop]
  answer(first, "Keep my cup")
  expect kept_cup(first) == drawn

  // What a tab saves next shows what it had.
  expect draw_in_my_cup(each(first, second), 20).has_wall_at(60, 70)
}

test "Undo brings back the replaced cup as another tab left it while the question was open" {
  set_time_limit(5m)
  tab = open_tab("/")
  var cup = draw_in_my_cup(tab)
  tab.click("Teardrop")
  touch_with(tab, :wall)

  cup.trace(:wall, [vec2(30, 20), vec2(90, 20)])
  tab.store(:local, "own-cup", json.encode(cup), is_heard: each(true, false))
  wait(50ms)
  answer(tab, "Replace it")
  expect kept_cup(tab) == Cup.teardrop.design()
  tab.click("Undo")
  wait(50ms)
  expect kept_cup(tab) == cup
}

pub fn open_phone(width: Int, height: Int) -> BrowserTab {
  tab = open_blank_tab()
  tab.add_touch_screen()
  tab.resize(width, height)
  tab.visit("/")
  tab
}

test "the longest question fits a small phone, held either way" {
  set_time_limit(5m)
  (width, height) = each((320, 568), (568, 320))
  tab = open_phone(width, height)
  _ = draw_in_my_cup(tab)
  tab.click("Painted straw")
  touch_with(tab, :wall)
  for box in [css("dialog"), "Keep my cup", "Replace it"].map(part => tab.bounding_box(part)) {
    expect box.x >= 0 and box.x + box.width <= F64(width)
    expect box.y >= 0 and box.y + box.height <= F64(height)
  }

  expect not tab.overflows_horizontally(css("dialog"))
}

test "the finger that raised the question can't answer it, and the next touch draws" {
  set_time_limit(5m)
  tab = open_phone(600, 600)
  drawn = draw_in_my_cup(tab)
  tab.click("Teardrop")
  touch_with(tab, :wall)
  (button, canvas) = (tab.bounding_box("Replace it"), tab.bounding_box(css("canvas")))
  answer(tab, "Keep my cup")

  // It comes down just where "Replace it" is about to be.
  (x, y) = (button.x + button.width / 2 - canvas.x, button.y + button.height / 2 - canvas.y)
  tab.finger_down(css("canvas"), x, y)
  wait(50ms)
  tab.finger_up()
  wait(50ms)
  expect questions(tab).size == 1 and tab.is_focused("Keep my cup") and kept_cup(tab) == drawn

  tab.tap("Replace it")
  wait(50ms)
  expect kept_cup(tab) == Cup.teardrop.design()
  tab.finger_down(css("canvas"), x, y)
  tab.finger_up()
  wait(50ms)
  expect kept_cup(tab).strokes.size > Cup.teardrop.design().strokes.size
}
