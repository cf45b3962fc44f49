// My cup is kept in the browser, where any number of tabs may be working on it.
import random
import shading { vec2 }
import test_tabs { BrowserTab, css, open_blank_tab, open_tab, wait }
import ./cups { Cup }
import ./design { Design }
import ./hand { Tool }
import ./viewer {
  answer, click, develop, drag, draw, far_corner, has_wall_at, hold, hue_at, is_showing, let_go,
  let_page_respond, open_cabin, open_my_cup, open_phone, own_key, point_at, press, questions,
  remove, save_as, store_as_older_page, stored_cup, touch,
}

with test_tabs

const unsaved_notice = "Your changes couldn't be saved on this device."

test "one's own cup is still there after a reload" {
  set_time_limit(5m)
  tab = open_cabin()
  tab.click("Start a new cup")
  draw(tab, :wall, [(30.0, 70.0), (90.0, 70.0)])
  tab.reload()
  tab.set_gpu_drawing(false)
  tab.click("My cup")
  develop(tab)
  expect hue_at(tab, 60, 68.4) == :pale
}

test "a stroke is kept across a reload even if another cup is chosen before it ends" {
  set_time_limit(5m)
  tab = open_cabin()
  tab.click("Wall")
  tab.click("My cup")
  point_at(tab, 30, 70)
  tab.pointer_down()
  point_at(tab, 90, 70)
  let_page_respond()
  tab.press_in("My cup", "arrowleft")
  let_page_respond()
  expect is_showing(tab, :straw)
  let_go(tab)

  tab.reload()
  tab.set_gpu_drawing(false)
  tab.click("My cup")
  develop(tab)
  expect hue_at(tab, 60, 68.4) == :pale
}

test "a damaged My cup opens as an empty one, and is left in storage until something is drawn" {
  set_time_limit(5m)
  damaged = `{"strokes":[{"brush":`
  tab = open_blank_tab()
  tab.store(:local, own_key, damaged)
  tab.visit("/")
  click(tab, "My cup")
  click(tab, "Save to shelf")
  expect tab.is_visible("This cup has no wall. Draw one first.")
  answer(tab, "Close")
  expect tab.stored(:local, own_key) == damaged

  draw(tab, :wall, [(30.0, 70.0), (90.0, 70.0)])
  tab.reload()

  // What a tab saves next shows what it had.
  expect has_wall_at(draw_in_my_cup(tab, 20), 60, 70)
}

test "squeezing in an older tab doesn't wipe out a cup that was drawn in another" {
  set_time_limit(5m)
  (older, newer) = (open_tab("/"), open_tab("/"))
  newer.click("My cup")
  draw(newer, :wall, [(30.0, 70.0), (90.0, 70.0)])
  expect has_wall_at(stored_cup(newer), 60, 70)

  older.click("My cup")
  drag(older, (30.0, 30.0), (30.0, 30.0))
  expect has_wall_at(stored_cup(newer), 60, 70)
}

test "a stray touch of a ready-made cup doesn't wipe out a cup that was drawn earlier" {
  set_time_limit(5m)
  tab = open_tab("/")
  tab.click("My cup")
  draw(tab, :wall, [(30.0, 70.0), (90.0, 70.0)])
  drawn = stored_cup(tab)
  tab.reload()

  touch(tab, :loving, far_corner)
  tab.reload()
  expect has_wall_at(stored_cup(tab), 60, 70) and stored_cup(tab) == drawn
}

// None of these takes a wall away, and the first three draw one.
type Deed = draw | draw_and_leave | draw_try_and_leave | squeeze | blow | undo_and_redo | reload

fn perform(tab: BrowserTab, deed: Deed, x: F64) {
  click(tab, "My cup")
  match deed {
    :draw | :draw_and_leave | :draw_try_and_leave => {
      hold(tab, :wall, (x, 70.0))
      if deed == :draw_try_and_leave { tab.press_in("Run a trial", "enter") }
      if deed != :draw { tab.press_in("My cup", "arrowleft") }
      tab.pointer_up()
    }
    :squeeze | :blow => {
      hold(tab, if deed == :blow { :blow } else { :squeeze }, (x, 20.0))
      tab.pointer_up()
    }
    :undo_and_redo => for keys in ["control+z", "control+shift+z"] { tab.press(keys) }
    :reload => tab.reload()
  }

  let_page_respond()
}

// A browser is too slow to open for each generated input, so a few seeds shuffle every deed in
// each tab.
test "whatever is done in two tabs, in any order, every wall that's drawn is kept" {
  set_time_limit(5m)
  tabs = [open_tab("/"), open_tab("/")]
  var turns = Deed.all.flat_map(deed => [(0, deed), (1, deed)]), rng = random.new(each(1, 2, 3))
  rng.shuffle(edit turns)

  var drawn = List<F64>()
  for k, (which, deed) in turns {
    x = 10.0 + 9.0 * F64(k)
    tabs[1 - which].hide()
    tabs[which].show()
    perform(tabs[which], deed, x)
    if deed is :draw | :draw_and_leave | :draw_try_and_leave { drawn.push(x) }
    expect drawn.all(wall => has_wall_at(stored_cup(tabs[which]), wall, 70))
  }
}

test "a stroke is kept however it's ended" {
  set_time_limit(5m)
  tab = open_tab("/")
  perform(tab, each(Deed.draw, Deed.draw_and_leave, Deed.draw_try_and_leave), 40)
  expect has_wall_at(stored_cup(tab), 40, 70)
}

test "a tab that slept through another's save catches up when it's shown" {
  set_time_limit(5m)
  tab = open_tab("/")
  tab.hide()
  var cup = Cup.own.design()
  cup.trace(:wall, [vec2(30, 20), vec2(90, 20)])
  store_as_older_page(tab, cup, is_heard: false)
  tab.show()
  perform(tab, :draw, 40)
  expect has_wall_at(stored_cup(tab), 60, 20) and has_wall_at(stored_cup(tab), 40, 70)
}

test "walls that couldn't be saved stay in the cup, and are saved once there's room" {
  set_time_limit(5m)
  tab = open_tab("/")
  perform(tab, :draw, 20)
  tab.set_storage_full(true)
  for x in [40.0, 60.0] { perform(tab, :draw, x) }
  expect not has_wall_at(stored_cup(tab), 40, 70)
  expect tab.is_visible(unsaved_notice)

  tab.set_storage_full(false)
  perform(tab, :draw, 80)
  expect [20.0, 40.0, 60.0, 80.0].all(x => has_wall_at(stored_cup(tab), x, 70))
}

test "a wall that couldn't be saved is saved once there's room, with no further change" {
  set_time_limit(5m)
  tab = open_my_cup()
  draw(tab, :wall, [(30.0, 20.0), (90.0, 20.0)])
  save_as(tab, "Old")
  tab.set_storage_full(true)
  drag(tab, (30.0, 70.0), (90.0, 70.0))
  wait(7s)
  expect tab.is_visible(unsaved_notice)

  if each(true, false) { remove(tab, "Old") }
  tab.set_storage_full(false)
  wait(10s)
  expect not tab.is_visible(unsaved_notice)
  tab.reload()
  expect [20.0, 70.0].all(y => has_wall_at(stored_cup(tab), 60, y))
}

test "a notice that's been dismissed stays away, and the wall is still saved once there's room" {
  set_time_limit(5m)
  tab = open_my_cup()
  draw(tab, :wall, [(30.0, 20.0), (90.0, 20.0)])
  first_wall = stored_cup(tab)
  tab.set_storage_full(true)
  draw(tab, :wall, [(30.0, 70.0), (90.0, 70.0)])
  expect tab.is_visible(unsaved_notice)
  click(tab, "Dismiss")
  wait(12s)
  expect not tab.is_visible(unsaved_notice) and stored_cup(tab) == first_wall

  tab.set_storage_full(false)
  wait(10s)
  expect [20.0, 70.0].all(y => has_wall_at(stored_cup(tab), 60, y))
}

// What a tab does while storage is short. Its save either fails, or there's just room for it.
type Try = draw(fits: Bool) | squeeze(fits: Bool)

// The first tab draws a wall that doesn't fit. Then the other does anything at all, and then either
// is the first to find room.
test "once there's room, the newest drawing is kept, whichever tab drew it, and no notice stays" {
  set_time_limit(10m)
  then = each<Try>(:draw(true), :draw(false), :squeeze(true), :squeeze(false))
  first_with_room = each(0, 1)
  tabs = [open_tab("/"), open_tab("/")]
  perform(tabs[0], :draw, 20)
  tabs[0].set_storage_full(true)
  perform(tabs[0], :draw, 40)

  tabs[1].set_storage_full(then is :draw(false) | :squeeze(false))
  perform(tabs[1], if then is :draw(_) { :draw } else { :squeeze }, 60)
  tabs[1 - first_with_room].hide()
  for which in [first_with_room, 1 - first_with_room] {
    tabs[which].set_storage_full(false)
    wait(6s)
  }

  newest = if then is :draw(_) { [20.0, 60.0] } else { [20.0, 40.0] }
  expect walls_of(stored_cup(tabs[0])) == newest

  // What a tab saves next shows what it had.
  for tab in tabs {
    tab.show()
    expect not tab.is_visible(unsaved_notice)
    perform(tab, :squeeze, 100)
    expect walls_of(stored_cup(tab)) == newest
  }

  // A wall that gave way to a newer drawing isn't lost.
  if then is :draw(_) {
    click(tabs[0], "Undo")
    expect walls_of(stored_cup(tabs[0])) == [20.0, 40.0]
  }
}

fn walls_of(cup: Design) -> List<F64> { [20.0, 40.0, 60.0].filter(x => has_wall_at(cup, x, 70)) }

test "a late save spares a drawing that it hasn't heard of, but not an empty space" {
  set_time_limit(5m)
  tab = open_tab("/")
  perform(tab, :draw, 20)
  tab.set_storage_full(true)
  perform(tab, :draw, 40)

  var other = Cup.own.design()
  other.trace(:wall, [vec2(60, 70), vec2(60, 70)])
  is_cleared = each(false, true)
  is_heard = each(true, false)
  if is_cleared {
    tab.store(:local, own_key, none, is_heard)
  } else {
    store_as_older_page(tab, other, is_heard)
  }

  tab.set_storage_full(false)
  wait(10s)
  expect walls_of(stored_cup(tab)) == if is_cleared { [20.0, 40.0] } else { [60.0] }
  expect not tab.is_visible(unsaved_notice)
}

test "a late save doesn't cut short a stroke that's under way in another tab" {
  set_time_limit(5m)
  (first, second) = (open_tab("/"), open_tab("/"))
  first.set_storage_full(true)
  perform(first, :draw, 20)
  second.click("My cup")
  hold(second, :wall, (40.0, 70.0))
  first.set_storage_full(false)
  wait(10s)
  expect not first.is_visible(unsaved_notice)

  point_at(second, 60, 70)
  let_go(second)
  expect walls_of(stored_cup(first)) == [40.0, 60.0]
}

test "Undo, Redo and a new cup are each kept, by button or by key" {
  set_time_limit(5m)
  by_key = each(false, true)
  tab = open_tab("/")
  perform(tab, :draw, 40)
  click(tab, "Start a new cup")
  expect stored_cup(tab) == Cup.own.design()

  if by_key { press(tab, "control+z") } else { click(tab, "Undo") }
  expect has_wall_at(stored_cup(tab), 40, 70)

  if by_key { press(tab, "control+shift+z") } else { click(tab, "Redo") }
  expect stored_cup(tab) == Cup.own.design()
}

// ## Asking before My cup is replaced

const about_the_teardrop = "Replace My cup with a copy of the Teardrop?"
const about_an_empty_cup = "Replace My cup with an empty cup?"

// Returns My cup, as it's then kept.
fn draw_in_my_cup(tab: BrowserTab, y: F64 = 70) -> Design {
  tab.click("My cup")
  draw(tab, :wall, [(30.0, y), (90.0, y)])
  expect has_wall_at(stored_cup(tab), 60, y)
  stored_cup(tab)
}

test "each tool that changes a cup asks first, as does a new cup, and My cup can be kept" {
  set_time_limit(5m)
  way_to_keep = each("click", "escape", "enter", "reload")
  tab = open_tab("/")
  drawn = draw_in_my_cup(tab)
  tab.reload()
  for chosen in [some(Tool.wall), :loving, :shedding, :eraser, :lip, none] {
    let_page_respond()
    expect tab.is_visible("Stop the trial")
    if chosen is some(tool) { touch(tab, tool, far_corner) } else { tab.click("Start a new cup") }
    let_page_respond()
    expect questions(tab) == [if chosen is none { about_an_empty_cup } else { about_the_teardrop }]
    expect tab.is_focused("Keep my cup") and stored_cup(tab) == drawn

    match way_to_keep {
      "click" => tab.click("Keep my cup")
      "reload" => tab.reload()
      else => tab.press(way_to_keep)
    }

    let_page_respond()
    expect questions(tab).is_empty() and is_showing(tab, :teardrop) and stored_cup(tab) == drawn
    if way_to_keep != "reload" { tab.click("Run a trial") }
  }

  tab.reload()
  expect stored_cup(tab) == drawn
}

test "replacing My cup shows and saves the copy, without the touch, and is one step to undo" {
  set_time_limit(5m)
  tab = open_tab("/")
  drawn = draw_in_my_cup(tab)
  tab.reload()
  touch(tab, :wall, far_corner)
  answer(tab, "Replace it")
  expect is_showing(tab, :own) and stored_cup(tab) == Cup.teardrop.design()

  undoes = each(true, false)
  if undoes { tab.click("Undo") } else { tab.reload() }
  let_page_respond()
  expect stored_cup(tab) == if undoes { drawn } else { Cup.teardrop.design() }
}

test "the question names the cup on show, and can be answered by keyboard" {
  set_time_limit(5m)
  tab = open_tab("/")
  drawn = draw_in_my_cup(tab)
  tab.click("Earth mug")
  touch(tab, :lip, far_corner)
  expect questions(tab) == ["Replace My cup with a copy of the Earth mug?"]

  // The page's shortcuts are no answer.
  for key in ["m", "control+z", "escape"] {
    expect questions(tab).size == 1
    press(tab, key)
  }

  tab.press_in("Start a new cup", "enter")
  let_page_respond()
  for key in ["tab", "enter"] { tab.press(key) }
  let_page_respond()
  expect is_showing(tab, :own) and stored_cup(tab) == Cup.own.design()

  press(tab, "control+z")
  expect stored_cup(tab) == drawn
}

test "nothing is asked on a first visit, or of a cup that's on show" {
  set_time_limit(5m)
  tab = open_tab("/")
  tab.click("Wall")
  for y in [80.0, 10.0] {
    drag(tab, (20.0, y), (40.0, y))
    expect questions(tab).is_empty() and is_showing(tab, :own)
    expect has_wall_at(stored_cup(tab), 30, y) and has_wall_at(stored_cup(tab), 100, 40)
  }
}

test "a wall that was drawn in another tab is asked about, and is kept in both" {
  set_time_limit(5m)
  (first, second) = (open_tab("/"), open_tab("/"))
  drawn = draw_in_my_cup(second)
  touch(first, :eraser, far_corner)
  expect questions(first) == [about_the_teardrop]
  answer(first, "Keep my cup")
  expect stored_cup(first) == drawn

  // What a tab saves next shows what it had.
  expect has_wall_at(draw_in_my_cup(each(first, second), 20), 60, 70)
}

test "Undo brings back the replaced cup as another tab left it while the question was open" {
  set_time_limit(5m)
  tab = open_tab("/")
  var cup = draw_in_my_cup(tab)
  tab.click("Teardrop")
  touch(tab, :wall, far_corner)

  cup.trace(:wall, [vec2(30, 20), vec2(90, 20)])
  store_as_older_page(tab, cup, is_heard: each(true, false))
  let_page_respond()
  answer(tab, "Replace it")
  expect stored_cup(tab) == Cup.teardrop.design()
  click(tab, "Undo")
  expect stored_cup(tab) == cup
}

test "the longest question fits a small phone, held either way" {
  set_time_limit(5m)
  (width, height) = each((320, 568), (568, 320))
  tab = open_phone(width, height)
  _ = draw_in_my_cup(tab)
  tab.click("Painted straw")
  touch(tab, :wall, far_corner)
  for box in [css("dialog"), "Keep my cup", "Replace it"].map(part => tab.bounding_box(part)) {
    expect box.x >= 0 and box.x + box.width <= F64(width)
    expect box.y >= 0 and box.y + box.height <= F64(height)
  }

  expect not tab.overflows_horizontally(css("dialog"))
}

test "the finger that raised the question can't answer it, and the next touch draws" {
  set_time_limit(5m)
  tab = open_phone(600, 600)
  drawn = draw_in_my_cup(tab)
  tab.click("Teardrop")
  touch(tab, :wall, far_corner)
  (button, canvas) = (tab.bounding_box("Replace it"), tab.bounding_box(css("canvas")))
  answer(tab, "Keep my cup")

  // It comes down just where "Replace it" is about to be.
  (x, y) = (button.x + button.width / 2 - canvas.x, button.y + button.height / 2 - canvas.y)
  tab.finger_down(css("canvas"), x, y)
  let_page_respond()
  tab.finger_up()
  let_page_respond()
  expect questions(tab).size == 1 and tab.is_focused("Keep my cup") and stored_cup(tab) == drawn

  tab.tap("Replace it")
  let_page_respond()
  expect stored_cup(tab) == Cup.teardrop.design()
  tab.finger_down(css("canvas"), x, y)
  tab.finger_up()
  let_page_respond()
  expect stored_cup(tab).strokes.size > Cup.teardrop.design().strokes.size
}
