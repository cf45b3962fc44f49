// The page's buttons, keys, figures and words. What the GPU draws is checked in picture.tests.
import math { pi }
import shading { vec2 }
import test_tabs { css, open_tab, wait }
import ./design { Design }
import ./viewer {
  Shown, click, drag, draw, figures, has_wall_at, is_at, is_showing, let_page_respond, on_canvas,
  open_cabin, open_my_cup, open_on, open_phone, press, save_as, stored_cup, touch, trial_status,
}

with test_tabs

test "a squeezed drink floats until the lip is put on it, and then can be sipped" {
  set_time_limit(5m)
  tab = open_cabin()
  tab.click("My cup")
  drag(tab, (30.0, 60.0), (30.0, 60.0), time: 500ms)
  served = figures(tab).served
  expect figures(tab) == Shown { served, drunk: 0, at_lip: 0, stranded: 0, floating: served }
  expect served > 20

  touch(tab, :lip, (30.0, 60.0))
  tab.click("Sip")
  wait(700ms)
  expect figures(tab).drunk > 5 and figures(tab).at_lip > 5

  click(tab, "Mop")
  expect figures(tab).served == 0
}

test "without a GPU the page says so" {
  tab = open_tab("/")
  expect tab.is_visible("This page needs WebGPU.")
}

test "a finished trial is entered in the logbook, and the tour goes on" {
  set_time_limit(5m)
  tab = open_tab("/")
  wait(27s)
  expect tab.count(css(".log tbody tr")) == 0
  Shown { drunk, at_lip, stranded, .. } = figures(tab)

  wait(2s)
  expect tab.texts(css(".log th")) == ["Cup", "Drunk", "Held", "Floating"]
  expect tab.texts(css(".log td")) == ["Teardrop", "{drunk}", "{at_lip + stranded}", "0"]
  expect drunk > 180
  expect is_showing(tab, :mug)
}

test "a second trial of one's own cup is listed beside the first" {
  set_time_limit(5m)
  tab = open_my_cup()
  for _ in 0..2 {
    tab.click("Run a trial")
    wait(28500ms)
  }

  expect tab.texts(css(".log td")) == ["My cup 1", "0", "0", "200", "My cup 2", "0", "0", "200"]
}

test "a trial can be stopped and run again" {
  set_time_limit(2m)
  tab = open_tab("/")
  wait(300ms)
  click(tab, "Stop the trial")
  served = figures(tab).served
  wait(300ms)
  expect figures(tab).served == served > 10

  click(tab, "Run a trial")
  expect figures(tab).served < served and tab.is_visible("Squeezing in 200 mL")
}

test "a cup that takes too little is told so, until the next trial" {
  set_time_limit(5m)
  tab = open_cabin()
  tab.click("My cup")
  ring = List
    .filled_by(33, k => F64(k) * pi / 16.0)
    .map(angle => (60.0 + 8.0 * angle.cos(), 45.0 + 8.0 * angle.sin()))
  draw(tab, :wall, ring)
  for tool in [Tool.lip, :squeeze] { touch(tab, tool, (60.0, 45.0)) }

  tab.click("Run a trial")
  wait(14800ms)
  expect trial_status(tab) == ["Squeezing in 200 mL"]
  wait(400ms)
  reason = "The cup took only 31 mL of the 200. Make it roomier, or squeeze somewhere else."
  expect trial_status(tab) == [reason]
  expect figures(tab) == Shown { served: 31, drunk: 0, at_lip: 31, stranded: 0, floating: 0 }
  expect tab.count(css(".log tbody tr")) == 0

  touch(tab, :eraser, (68.0, 45.0))
  expect tab.is_visible(reason)
  click(tab, "Run a trial")
  expect trial_status(tab) == ["Squeezing in 200 mL"]
}

test "a trial that's served on the very middle of a wall says that the cup took 0 mL" {
  set_time_limit(5m)
  var cup = Design { lip: vec2(120, 45), spout: vec2(80, 45) }
  cup.trace(:wall, [vec2(40, 25), vec2(80, 25), vec2(80, 65), vec2(40, 65), vec2(40, 25)])
  tab = open_on(cup)
  tab.click("Run a trial")
  wait(15200ms)
  reason = "The cup took only 0 mL of the 200. Make it roomier, or squeeze somewhere else."
  expect trial_status(tab) == [reason]
  expect figures(tab).served == 0 and tab.count(css(".log tbody tr")) == 0
}

test "Sip, Bump and Mop each do their own job, by button or by key" {
  set_time_limit(5m)
  by_key = each(false, true)
  tab = open_tab("/")
  tab.click("My cup")
  drag(tab, (101.0, 45.0), (101.0, 45.0), time: 600ms)
  served = figures(tab).served

  if by_key { tab.press("s") } else { tab.click("Sip") }
  wait(400ms)
  expect figures(tab).drunk > 0 and figures(tab).served == served

  if by_key { press(tab, "m") } else { click(tab, "Mop") }
  expect figures(tab).served == 0

  wait(1500ms)
  drag(tab, (101.0, 45.0), (101.0, 45.0), time: 600ms)
  if by_key { tab.press("b") } else { tab.click("Bump") }
  wait(500ms)
  expect figures(tab) == Shown { served, drunk: 0, at_lip: 0, stranded: 0, floating: served }
}

test "each tool, thrust and cup is picked by its own button" {
  set_time_limit(5m)
  tab = open_tab("/")
  for name in Tool.all.map(tool => "{tool.title}")
      + ["left", "up", "down", "right"].map(side => "Make the drink fall {side}")
      + ["Off"] {
    click(tab, name)
    expect tab.attribute(name, "aria-pressed") == "true"
    expect tab.count(css("[aria-pressed=true]")) == 2
  }

  for cup in [Cup.own] + cups.ready_made.reversed() {
    click(tab, cup.title())
    expect is_showing(tab, cup)
  }
}

test "the page says that a sip is up to 30 mL, and a trial with no cup shows it" {
  set_time_limit(5m)
  tab = open_tab("/")
  tab.click("My cup")
  touch(tab, :lip, (58.0, 45.0))
  expect tab.is_visible("A trial is 200 mL, nine sips of up to 30 mL and a bump.")
  expect tab.attribute("Sip", "data-tip") == "Drink up to 30 mL at the lip"

  tab.click("Run a trial")
  wait(8700ms)
  expect figures(tab).drunk == 30
  wait(1700ms)
  expect figures(tab).drunk == 60
  wait(18s)
  expect tab.texts(css(".log td")) == ["My cup 1", "60", "0", "140"]
}

test "Sip stays under the pointer when pressing it calls a trial off" {
  set_time_limit(2m)
  tab = open_tab("/")
  tab.resize(1280, 800)
  let_page_respond()
  before = tab.bounding_box("Sip").y
  click(tab, "Sip")
  expect tab.is_visible("Run a trial") and tab.bounding_box("Sip").y == before
}

// ## Making a cup

test "the first cup in README.md gives what it says, and can be shelved with that score" {
  set_time_limit(15m)
  tab = open_my_cup(has_gpu: true)
  for tool in [Tool.wall, :loving] {
    draw(tab, tool, [(48.0, 22.5), (101.0, 40.0)])
    draw(tab, tool, [(48.0, 67.5), (101.0, 50.0)])
  }

  touch(tab, :squeeze, (72.0, 45.0))
  tab.click("Run a trial")

  // A long wait is much quicker while there's no GPU to send each frame to.
  tab.lose_gpu(missing_for: 30s)
  wait(30s)
  expect tab.texts(css(".log td")) == ["My cup 1", "189", "11", "0"]
  save_as(tab, "Funnel")
  expect tab.texts(css(".choice")) == ["Funnel 189 drunk, 11 held, 0 floating"]
}

test "Undo goes back 100 steps, and no further" {
  set_time_limit(15m)
  touches = each(100, 101)
  dots = List.filled_by(touches, k => (F64(10 + k % 21 * 6), F64(8 + k / 21 * 6)))
  tab = open_my_cup()
  tab.click("Wall")
  for dot in dots { drag(tab, dot, dot) }
  for _ in 0..100 {
    expect tab.is_enabled("Undo")
    click(tab, "Undo")
  }

  left = stored_cup(tab)
  expect tab.is_disabled("Undo")
  expect dots.filter(((x, y)) => has_wall_at(left, x, y)) == dots[..touches - 100]
}

test "the lip and the spout stay clear of the padding" {
  set_time_limit(5m)
  tab = open_my_cup()
  for tool in [Tool.lip, :squeeze] { touch(tab, tool, (1.0, 1.0)) }
  expect stored_cup(tab).lip == stored_cup(tab).spout == vec2(5, 5)
  for tool in [Tool.lip, :squeeze] { touch(tab, tool, (143.0, 89.0)) }
  expect stored_cup(tab).lip == stored_cup(tab).spout == vec2(139, 85)
}

test "Undo takes the spout back with the rest of the cup, and Redo brings both again" {
  set_time_limit(5m)
  tab = open_my_cup()
  touch(tab, :squeeze, (30.0, 30.0))
  draw(tab, :wall, [(30.0, 70.0), (90.0, 70.0)])
  touch(tab, :squeeze, (100.0, 20.0))
  click(tab, "Undo")
  expect stored_cup(tab).strokes.is_empty() and is_at(stored_cup(tab).spout, 30, 30)
  click(tab, "Redo")
  expect has_wall_at(stored_cup(tab), 60, 70) and is_at(stored_cup(tab).spout, 100, 20)
}

test "a second finger draws nothing, and lifting it doesn't end the first one's stroke" {
  set_time_limit(5m)
  tab = open_phone(600, 600)
  click(tab, "My cup")
  click(tab, "Wall")
  canvas = css("canvas")
  ((left, top), (right, bottom)) = (on_canvas(tab, 30, 20), on_canvas(tab, 90, 70))
  tab.finger_down(canvas, left, bottom)
  let_page_respond()

  tab.finger_down(canvas, left, top, finger: 2)
  tab.finger_move(canvas, right, top, finger: 2)
  let_page_respond()
  tab.finger_up(finger: 2)
  let_page_respond()

  tab.finger_move(canvas, right, bottom)
  tab.finger_up()
  let_page_respond()
  cup = stored_cup(tab)
  expect [30.0, 60.0, 89.0].all(x => has_wall_at(cup, x, 70))
  expect cup.strokes.all(stroke => [stroke.start, stroke.end].all(end => (end.y - 70).abs() < 0.5))
}
