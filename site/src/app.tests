import math { pi }
import shading { vec2 }
import test_tabs { BrowserTab, css, wait }
import ./design { Design }
import ./viewer {
  Shown, click, color_at, develop, drag, draw, figures, hue_at, is_showing, let_go,
  let_page_respond, open_cabin, open_on, point_at, press, touch,
}

with test_tabs

// How many places along 30 cells of a row are much paler than the one before.
fn count_specks(tab: BrowserTab, left: F64, y: F64) -> Int {
  reds = List.filled_by(100, k => color_at(tab, left + F64(k) * 0.3, y).r)
  List.filled_by(99, k => reds[k + 1] - reds[k]).count(rise => rise > 35)
}

test "the first cup is drawn with its coats, and its drink creeps to the lip" {
  set_time_limit(5m)
  tab = open_cabin()
  develop(tab)
  expect hue_at(tab, 76, 35) == :green and hue_at(tab, 29.6, 30.4) == :orange
  expect hue_at(tab, 95, 45) == :dark

  wait(5s)
  develop(tab)
  expect hue_at(tab, 95, 45) == :aqua and hue_at(tab, 40, 45) == :dark
  expect count_specks(tab, 62, 45) >= 1
  expect figures(tab).served == 200 and figures(tab).at_lip >= 198
  expect tab.texts(css(".tests [role=status]")) == ["Letting it find its shape"]
}

test "walls are drawn, painted, erased and undone under the pointer" {
  set_time_limit(5m)
  tab = open_cabin()
  tab.click("My cup")
  draw(tab, :wall, [(20.0, 70.0), (90.0, 70.0)])
  draw(tab, :loving, [(25.0, 66.0), (35.0, 66.0)])
  tab.press("5")
  drag(tab, (45.0, 74.0), (55.0, 74.0))
  touch(tab, :eraser, (80.0, 70.0))
  develop(tab)
  expect hue_at(tab, 30, 68.4) == :green and hue_at(tab, 30, 71.5) == :pale
  expect hue_at(tab, 50, 68.4) == :pale and hue_at(tab, 50, 71.5) == :orange
  expect hue_at(tab, 80, 68.4) == :dark

  tab.click("Undo")
  develop(tab)
  expect hue_at(tab, 80, 68.4) == :pale
}

test "a squeezed drink floats until the lip is put on it, and then can be sipped" {
  set_time_limit(5m)
  tab = open_cabin()
  tab.click("My cup")
  drag(tab, (30.0, 60.0), (30.0, 60.0), time: 500ms)
  served = figures(tab).served
  expect figures(tab) == Shown { served, drunk: 0, at_lip: 0, stranded: 0, floating: served }
  expect served > 20

  touch(tab, :lip, (30.0, 60.0))
  tab.click("Sip")
  wait(700ms)
  expect figures(tab).drunk > 5 and figures(tab).at_lip > 5

  click(tab, "Mop")
  expect figures(tab).served == 0
}

test "thrust and bumps move a still blob, and nothing else does" {
  set_time_limit(5m)
  tab = open_cabin()
  tab.click("My cup")
  drag(tab, (50.0, 35.0), (50.0, 35.0), time: 300ms)
  wait(1s)
  develop(tab)
  expect hue_at(tab, 50, 35) == :violet and hue_at(tab, 100, 86.5) == :dark

  tab.click("Make the drink fall down")
  wait(1s)
  develop(tab)
  expect hue_at(tab, 50, 35) == :dark and hue_at(tab, 50, 50) == :violet
  expect hue_at(tab, 100, 86.5) == :orange
  expect tab.attribute("Make the drink fall down", "aria-pressed") == "true"

  tab.click("Off")
  tab.click("Bump")
  wait(500ms)
  develop(tab)
  expect hue_at(tab, 50, 66) == :dark and hue_at(tab, 29, 82) == :violet
}

test "the drink outlasts the loss of the GPU" {
  set_time_limit(5m)
  tab = open_cabin()
  tab.click("My cup")
  drag(tab, (50.0, 35.0), (50.0, 35.0), time: 200ms)
  tab.lose_gpu(missing_for: 1s)
  wait(2200ms)
  develop(tab)
  expect hue_at(tab, 50, 35) == :violet
}

test "without a GPU the page says so" {
  tab = test_tabs.open_tab("/")
  expect tab.is_visible("This page needs WebGPU.")
}

test "the astronaut hovers by the lip, and follows it when it's moved" {
  set_time_limit(5m)
  tab = open_cabin()
  tab.click("My cup")
  develop(tab)
  expect hue_at(tab, 118, 43) == :orange and hue_at(tab, 122, 52) == :pale
  expect hue_at(tab, 58, 43) == :dark

  touch(tab, :lip, (41.0, 45.0))
  wait(2s)
  develop(tab)
  expect hue_at(tab, 58, 43) == :orange and hue_at(tab, 118, 50) == :dark
}

test "the lip and the brush are marked, and the pouch comes to pour" {
  set_time_limit(5m)
  tab = open_cabin()
  tab.click("My cup")
  tab.click("Loving")
  point_at(tab, 40, 20)
  develop(tab)
  expect hue_at(tab, 98, 45) == :pink and hue_at(tab, 46, 20) == :green
  expect hue_at(tab, 69.4, 54.9) == :dark

  tab.click("Squeeze")
  point_at(tab, 80, 70)
  tab.pointer_down()
  wait(400ms)
  develop(tab)
  expect hue_at(tab, 69.4, 54.9) == :pale
}

test "a stranded drink is blue, and the Earth is in the window" {
  set_time_limit(5m)
  tab = open_cabin()
  tab.click("Earth mug")
  wait(2500ms)
  develop(tab)
  expect hue_at(tab, 68, 68) == :blue and figures(tab).stranded == figures(tab).served
  expect hue_at(tab, 112, 11) == :dark and hue_at(tab, 128, 20) != :dark
}

test "one's own cup is still there after a reload" {
  set_time_limit(5m)
  tab = open_cabin()
  tab.click("Start a new cup")
  draw(tab, :wall, [(30.0, 70.0), (90.0, 70.0)])
  tab.reload()
  tab.set_gpu_drawing(false)
  tab.click("My cup")
  develop(tab)
  expect hue_at(tab, 60, 68.4) == :pale
}

test "a stroke is kept across a reload even if another cup is chosen before it ends" {
  set_time_limit(5m)
  tab = open_cabin()
  tab.click("Wall")
  tab.click("My cup")
  point_at(tab, 30, 70)
  tab.pointer_down()
  point_at(tab, 90, 70)
  let_page_respond()
  tab.press_in("My cup", "arrowleft")
  let_page_respond()
  expect is_showing(tab, :straw)
  let_go(tab)

  tab.reload()
  tab.set_gpu_drawing(false)
  tab.click("My cup")
  develop(tab)
  expect hue_at(tab, 60, 68.4) == :pale
}

test "a finished trial is entered in the logbook, and the tour goes on" {
  set_time_limit(5m)
  tab = test_tabs.open_tab("/")
  wait(27s)
  expect tab.count(css(".log tbody tr")) == 0
  Shown { drunk, at_lip, stranded, .. } = figures(tab)

  wait(2s)
  expect tab.texts(css(".log th")) == ["Cup", "Drunk", "Held", "Floating"]
  expect tab.texts(css(".log td")) == ["Teardrop", "{drunk}", "{at_lip + stranded}", "0"]
  expect drunk > 180
  expect is_showing(tab, :mug)
}

test "a second trial of one's own cup is listed beside the first" {
  set_time_limit(5m)
  tab = test_tabs.open_tab("/")
  click(tab, "My cup")
  for _ in 0..2 {
    tab.click("Run a trial")
    wait(28500ms)
  }

  expect tab.texts(css(".log td")) == ["My cup 1", "0", "0", "200", "My cup 2", "0", "0", "200"]
}

test "a trial can be stopped and run again" {
  set_time_limit(2m)
  tab = test_tabs.open_tab("/")
  wait(300ms)
  click(tab, "Stop the trial")
  served = figures(tab).served
  wait(300ms)
  expect figures(tab).served == served > 10

  click(tab, "Run a trial")
  expect figures(tab).served < served and tab.is_visible("Squeezing in 200 mL")
}

test "a cup that takes too little is told so, until the next trial" {
  set_time_limit(5m)
  tab = open_cabin()
  tab.click("My cup")
  ring = List
    .filled_by(33, k => F64(k) * pi / 16.0)
    .map(angle => (60.0 + 8.0 * angle.cos(), 45.0 + 8.0 * angle.sin()))
  draw(tab, :wall, ring)
  for tool in [Tool.lip, :squeeze] { touch(tab, tool, (60.0, 45.0)) }

  tab.click("Run a trial")
  wait(14800ms)
  expect tab.texts(css(".tests [role=status]")) == ["Squeezing in 200 mL"]
  wait(400ms)
  reason = "The cup took only 31 mL of the 200. Make it roomier, or squeeze somewhere else."
  expect tab.texts(css(".tests [role=status]")) == [reason]
  expect figures(tab) == Shown { served: 31, drunk: 0, at_lip: 31, stranded: 0, floating: 0 }
  expect tab.count(css(".log tbody tr")) == 0

  touch(tab, :eraser, (68.0, 45.0))
  expect tab.is_visible(reason)
  click(tab, "Run a trial")
  expect tab.texts(css(".tests [role=status]")) == ["Squeezing in 200 mL"]
}

test "a trial that's served on the very middle of a wall says that the cup took 0 mL" {
  set_time_limit(5m)
  var cup = Design { lip: vec2(120, 45), spout: vec2(80, 45) }
  cup.trace(:wall, [vec2(40, 25), vec2(80, 25), vec2(80, 65), vec2(40, 65), vec2(40, 25)])
  tab = open_on(cup)
  tab.click("Run a trial")
  wait(15200ms)
  reason = "The cup took only 0 mL of the 200. Make it roomier, or squeeze somewhere else."
  expect tab.texts(css(".tests [role=status]")) == [reason]
  expect figures(tab).served == 0 and tab.count(css(".log tbody tr")) == 0
}

test "the pouch goes on pouring into a narrow straw, until a bump calls the trial off" {
  set_time_limit(5m)
  tab = open_cabin()
  tab.click("My cup")
  for tool in [Tool.wall, :loving] {
    for y in [41.5, 48.5] { draw(tab, tool, [(20.0, y), (110.0, y)]) }
  }

  touch(tab, :lip, (110.0, 45.0))
  touch(tab, :squeeze, (40.0, 45.0))
  tab.click("Run a trial")
  wait(6s)
  develop(tab)
  expect hue_at(tab, 29.4, 29.9) == :pale and tab.is_visible("Squeezing in 200 mL")
  expect tab.attribute(css("progress"), "value") == "11"

  tab.click("Bump")
  wait(2s)
  develop(tab)
  expect hue_at(tab, 29.4, 29.9) == :dark and figures(tab).served < 200
  expect tab.texts(css(".tests [role=status]"))
    == ["A trial is 200 mL, nine sips of up to 30 mL and a bump."]
}

test "a sliver that the eraser leaves is plain to see, if it holds the drink back" {
  set_time_limit(5m)
  tab = open_cabin()
  tab.click("My cup")
  draw(tab, :wall, [(20.0, 60.2), (90.0, 60.2)])
  draw(tab, :eraser, [(20.0, 62.7), (90.0, 62.7)])
  tab.click("Squeeze")
  drag(tab, (70.0, 50.0), (70.0, 50.0), time: 300ms)
  tab.click("Make the drink fall down")
  wait(1500ms)
  develop(tab)
  expect hue_at(tab, 70, 55) == :blue and hue_at(tab, 70, 63) == :dark
  expect hue_at(tab, 40, 58.5) == :pale and hue_at(tab, 40, 60.5) == :dark
}

test "the pointer's ring shows the tool that a key has just picked" {
  set_time_limit(5m)
  tab = open_cabin()
  tab.click("My cup")
  point_at(tab, 40, 20)
  tab.press("4")
  develop(tab)
  expect hue_at(tab, 46, 20) == :green and hue_at(tab, 43, 20) == :dark
}

// Some rings are dashed, so this looks at several places on it.
fn has_ring(tab: BrowserTab, x: F64, y: F64, radius: F64) -> Bool {
  List
      .filled_by(8, k => F64(k) * pi / 4.0)
      .count(angle => hue_at(tab, x + radius * angle.cos(), y + radius * angle.sin()) != :dark)
    >= 3
}

test "a still pointer's ring has the reach of any tool, picked between strokes or during one" {
  set_time_limit(5m)
  is_during_stroke = each(false, true)
  tab = open_cabin()
  tab.click("My cup")
  point_at(tab, 40, 20)
  for tool in Tool.all {
    tab.press("2")
    if is_during_stroke { tab.pointer_down() }
    tab.press("{Int(tool) + 1}")
    if is_during_stroke { tab.pointer_up() }
    develop(tab)
    expect has_ring(tab, 40, 20, F64(tool.reach()))
  }
}

test "Sip, Bump and Mop each do their own job, by button or by key" {
  set_time_limit(5m)
  by_key = each(false, true)
  tab = test_tabs.open_tab("/")
  tab.click("My cup")
  drag(tab, (101.0, 45.0), (101.0, 45.0), time: 600ms)
  served = figures(tab).served

  if by_key { tab.press("s") } else { tab.click("Sip") }
  wait(400ms)
  expect figures(tab).drunk > 0 and figures(tab).served == served

  if by_key { press(tab, "m") } else { click(tab, "Mop") }
  expect figures(tab).served == 0

  wait(1500ms)
  drag(tab, (101.0, 45.0), (101.0, 45.0), time: 600ms)
  if by_key { tab.press("b") } else { tab.click("Bump") }
  wait(500ms)
  expect figures(tab) == Shown { served, drunk: 0, at_lip: 0, stranded: 0, floating: served }
}

test "each tool, thrust and cup is picked by its own button" {
  set_time_limit(5m)
  tab = test_tabs.open_tab("/")
  for name in Tool.all.map(tool => "{tool.title}")
      + ["left", "up", "down", "right"].map(side => "Make the drink fall {side}")
      + ["Off"] {
    click(tab, name)
    expect tab.attribute(name, "aria-pressed") == "true"
    expect tab.count(css("[aria-pressed=true]")) == 2
  }

  for cup in [Cup.own] + cups.ready_made.reversed() {
    click(tab, cup.title())
    expect is_showing(tab, cup)
  }
}

test "the page says that a sip is up to 30 mL, and a trial with no cup shows it" {
  set_time_limit(5m)
  tab = test_tabs.open_tab("/")
  tab.click("My cup")
  touch(tab, :lip, (58.0, 45.0))
  expect tab.is_visible("A trial is 200 mL, nine sips of up to 30 mL and a bump.")
  expect tab.attribute("Sip", "data-tip") == "Drink up to 30 mL at the lip"

  tab.click("Run a trial")
  wait(8700ms)
  expect figures(tab).drunk == 30
  wait(1700ms)
  expect figures(tab).drunk == 60
  wait(18s)
  expect tab.texts(css(".log td")) == ["My cup 1", "60", "0", "140"]
}

test "Sip stays under the pointer when pressing it calls a trial off" {
  set_time_limit(2m)
  tab = test_tabs.open_tab("/")
  tab.resize(1280, 800)
  let_page_respond()
  before = tab.bounding_box("Sip").y
  click(tab, "Sip")
  expect tab.is_visible("Run a trial") and tab.bounding_box("Sip").y == before
}
