// The shelf, as a person uses it.
import json
import shading { vec2 }
import test_tabs { BrowserTab, css, open_blank_tab, open_tab, role, wait }
import ./cups { Cup }
import ./design { Design }
import ./shelf { Score, Shelved }
import ./sketch
import ./trial
import ./viewer {
  answer, click, draw, far_corner, figures, give_name, has_wall_at, is_at, is_showing,
  let_page_respond, open_cabin, open_my_cup, open_on, open_phone, own_key, questions, remove,
  save_as, stored_cup, touch, trial_status,
}

with test_tabs

// On a first visit, this makes My cup one that scores 190, 10, 0.
fn make_the_copy(tab: BrowserTab) { touch(tab, :loving, (130.0, 10.0)) }

// The copy then scores 0, 200, 0.
fn move_the_lip(tab: BrowserTab) { touch(tab, :lip, (130.0, 10.0)) }

fn choose(tab: BrowserTab, name: Str) { click(tab, css(".shelf .name", text: name)) }

fn names(tab: BrowserTab) -> List<Text> { tab.texts(css(".shelf .name")) }

fn reasons(tab: BrowserTab) -> List<Text> { tab.texts(css("dialog [role=alert]")) }

// Saving has to be refused for this reason, and change nothing.
fn expect_refusal(tab: BrowserTab, name: Str, reason: Str) {
  before = (names(tab), tab.stored_keys(:local), stored_cup(tab))
  click(tab, "Save to shelf")
  give_name(tab, name)
  expect reasons(tab) == [reason]
  click(tab, "Cancel")
  expect questions(tab).is_empty()
  expect (names(tab), tab.stored_keys(:local), stored_cup(tab)) == before
}

// The same, for a cup that no name would do for.
fn expect_outright_refusal(tab: BrowserTab, reason: Str, button: Str = "Save to shelf") {
  before = (names(tab), tab.stored_keys(:local), stored_cup(tab))
  click(tab, button)
  expect reasons(tab) == [reason] and tab.count(css("dialog input")) == 0
  expect tab.texts(css("dialog")) == ["Save this cup to the shelf {reason} Close"]
  click(tab, "Close")
  expect questions(tab).is_empty()
  expect (names(tab), tab.stored_keys(:local), stored_cup(tab)) == before
}

// ## Saving

test "a cup is saved under the suggested name, and is still there after a reload" {
  set_time_limit(5m)
  tab = open_tab("/")
  purpose = "Save My cup here to keep it, with its score, while you try other ideas."
  expect tab.is_visible(purpose) and not tab.is_visible("Save to shelf")
  make_the_copy(tab)
  click(tab, "Save to shelf")
  expect tab.value("Name") == "Cup 1" and tab.is_focused("Name")
  click(tab, "Save")
  expect tab.texts(css(".shelf .name, .shelf .score")) == ["Cup 1", "No score yet"]
  expect not tab.is_visible(purpose) and is_showing(tab, :own)

  tab.reload()
  expect names(tab) == ["Cup 1"] and is_showing(tab, :teardrop)
  choose(tab, "Cup 1")
  expect tab.is_visible("This is Cup 1, from your shelf. Changing it makes a copy.")
  expect tab.is_visible("Stop the trial") and not tab.is_visible("Save to shelf")
  expect tab.attribute(css(".choice"), "aria-current") == "true"
}

test "a bad name is refused with its reason, and a good one is shown just as typed" {
  set_time_limit(5m)
  tab = open_tab("/")
  make_the_copy(tab)
  save_as(tab, "Good")
  move_the_lip(tab)
  for (name, reason) in [
    ("", "The cup needs a name."),
    ("   ", "The cup needs a name."),
    ("good", "There's already a cup called Good."),
    ("TEARDROP", "There's already a cup called Teardrop."),
    ("my cup 3", "A name can't begin with “My cup”."),
    ("abcdefghijklmnopqrstuvwxy", "A name can have up to 24 characters."),
  ] {
    expect_refusal(tab, name, reason)
  }

  save_as(tab, "abcdefghijklmnopqrstuvwx")
  touch(tab, :lip, (120.0, 10.0))
  save_as(tab, "<b>Tea</b> ☕")
  tab.reload()
  expect names(tab) == ["Good", "abcdefghijklmnopqrstuvwx", "<b>Tea</b> ☕"]
}

test "a name that can't be seen, or told from another, is refused, and an emoji stays whole" {
  set_time_limit(5m)
  tab = open_tab("/")
  make_the_copy(tab)
  for (name, reason) in [
    ("\u{200b}", "The cup needs a name."),
    ("My\u{a0}cup", "A name can't begin with “My cup”."),
    ("Teardrop\u{200b}", "There's already a cup called Teardrop."),
    ("Earth  mug", "There's already a cup called Earth mug."),
  ] {
    expect_refusal(tab, name, reason)
  }

  astronaut = "👩\u{200d}🚀"
  save_as(tab, astronaut)
  rename(tab, astronaut, "\u{200b}")
  expect reasons(tab) == ["The cup needs a name."]
  tab.reload()
  expect names(tab) == [astronaut]
}

test "typing a name replaces the suggestion, and doesn't mop, bump, sip or change the tool" {
  set_time_limit(5m)
  tab = open_tab("/")
  make_the_copy(tab)
  click(tab, "Run a trial")
  click(tab, "Save to shelf")
  for key in ["m", "b", "s", "space", "2", "enter"] { tab.press(key) }
  let_page_respond()
  expect names(tab) == ["mbs 2"] and tab.is_focused("Save to shelf")
  expect tab.is_visible("Stop the trial") and tab.attribute("Loving", "aria-pressed") == "true"
}

test "a cup that has only paint is refused, without being asked for a name" {
  set_time_limit(5m)
  tab = open_my_cup()
  touch(tab, :loving, (60.0, 70.0))
  expect_outright_refusal(tab, "This cup has no wall. Draw one first.")
}

test "Close or Escape closes a refusal, and once there's a wall a name is asked for" {
  set_time_limit(5m)
  tab = open_my_cup()
  expect_outright_refusal(tab, "This cup has no wall. Draw one first.")
  for key in ["escape", "enter"] {
    click(tab, "Save to shelf")
    expect tab.is_focused("Close")
    tab.press(key)
    expect questions(tab).is_empty() and tab.is_focused("Save to shelf")
  }

  touch(tab, :wall, (60.0, 70.0))
  click(tab, "Save to shelf")
  expect tab.value("Name") == "Cup 1" and reasons(tab).is_empty() and not tab.is_visible("Close")
  click(tab, "Save")
  expect names(tab) == ["Cup 1"]
}

test "typing a name at a refusal doesn't mop, bump, sip or change the tool" {
  set_time_limit(5m)
  tab = open_my_cup()
  click(tab, "Run a trial")
  click(tab, "Save to shelf")
  for key in ["m", "b", "s", "2", "escape"] { tab.press(key) }
  let_page_respond()
  expect tab.is_visible("Stop the trial") and tab.attribute("Squeeze", "aria-pressed") == "true"
}

const no_storage = "This browser couldn't store that. Its storage may be full or turned off."

test "with the storage full, saving is refused, and the shelf and My cup stay as they were" {
  set_time_limit(5m)
  tab = open_tab("/")
  make_the_copy(tab)
  save_as(tab, "Good")
  move_the_lip(tab)
  own = stored_cup(tab)
  tab.set_storage_full(true)
  expect_refusal(tab, "Dry", no_storage)
  tab.reload()
  expect names(tab) == ["Good"] and stored_cup(tab) == own
}

test "a My cup that was kept before there was a shelf opens unchanged, beside an empty one" {
  set_time_limit(5m)
  kept = `{"strokes":[{"brush":"wall","start":{"x":30,"y":70},"end":{"x":90,"y":70}}],`
    + `"lip":{"x":101,"y":45},"spout":{"x":58,"y":45}}`
  tab = open_blank_tab()
  tab.store(:local, own_key, kept)
  tab.visit("/")
  click(tab, "My cup")
  expect names(tab).is_empty() and tab.stored_keys(:local) == [own_key]

  save_as(tab, "Old")
  expect names(tab) == ["Old"] and tab.stored(:local, own_key) == kept
}

// ## Scores and the logbook

fn places(tab: BrowserTab) -> List<Text> { tab.texts(css(".choice")) }

fn logbook(tab: BrowserTab) -> List<Text> { tab.texts(css(".log tbody tr")) }

// Where the lip is in the picture of the shelf's nth cup, to the nearest cell.
fn pictured_lip(tab: BrowserTab, nth: Int) -> List<F64?> {
  ring = css(".shelf li:nth-child({nth}) .sketch circle")
  ["cx", "cy"].map(axis => tab.attribute(ring, axis)?.to_float()?.round())
}

fn run_trial(tab: BrowserTab) {
  tab.click("Run a trial")
  wait(28500ms)
}

const good_score = "190 drunk, 10 held, 0 floating"
const dry_score = "0 drunk, 200 held, 0 floating"

test "a shelved cup's trial gives it one line, and a score that outlasts a reload" {
  set_time_limit(10m)
  tab = open_tab("/")
  make_the_copy(tab)
  own = stored_cup(tab)
  save_as(tab, "Cup 1")
  choose(tab, "Cup 1")
  wait(27s)
  expect places(tab) == ["Cup 1 No score yet"]
  wait(1500ms)
  expect places(tab) == ["Cup 1 {good_score}"] and logbook(tab) == ["Cup 1 190 10 0"]
  run_trial(tab)
  expect logbook(tab) == ["Cup 1 190 10 0"] and tab.count(css(".tried button")) == 0

  tab.reload()
  expect is_showing(tab, :teardrop) and logbook(tab).is_empty()
  expect places(tab) == ["Cup 1 {good_score}"] and stored_cup(tab) == own
}

test "a line saves the cup as it was tried, which keeps its spout, whatever is done to a copy" {
  set_time_limit(10m)
  tab = open_tab("/")
  make_the_copy(tab)
  run_trial(tab)
  move_the_lip(tab)
  run_trial(tab)
  save_as(tab, "Dry")
  save_as(tab, "  Good  ", button: "Save to shelf: My cup 1")
  expect places(tab) == ["Good {good_score}", "Dry {dry_score}"]
  expect pictured_lip(tab, 1) == [101.0, 45.0] and pictured_lip(tab, 2) == [130.0, 10.0]
  expect is_at(stored_cup(tab).lip, 130, 10)
  click(tab, "Undo")
  for button in ["Save to shelf", "Save to shelf: My cup 1"] {
    expect_outright_refusal(tab, "This cup is already on the shelf, as Good.", button)
  }

  choose(tab, "Good")
  touch(tab, :squeeze, (120.0, 70.0))
  run_trial(tab)
  expect logbook(tab) == ["My cup 1 190 10 0", "Good 190 10 0", "My cup 2 0 200 0"]

  touch(tab, :wall, far_corner)
  expect questions(tab) == ["Replace My cup with a copy of Good?"]
  answer(tab, "Replace it")
  draw(tab, :eraser, [(45.0, 26.0), (101.0, 40.0)])
  expect stored_cup(tab).strokes.any(stroke => stroke.brush == :eraser)
  choose(tab, "Good")
  wait(28500ms)
  expect logbook(tab) == ["My cup 1 190 10 0", "Good 190 10 0", "My cup 2 0 200 0"]
  expect places(tab) == ["Good {good_score}", "Dry {dry_score}"] and figures(tab).drunk == 190

  // Good's picture is still the whole Teardrop's.
  tab.reload()
  for patch in sketch.patches(Cup.teardrop.design()) {
    expect tab.attribute(css(".shelf li:first-child .coat-{patch.coat.name}"), "d") == patch.path
  }
}

test "a trial of My cup scores the cup that's saved during it, and one that's off scores none" {
  set_time_limit(40m)
  tab = open_cabin()
  make_the_copy(tab)
  tab.click("Run a trial")
  wait(8s)
  expect tab.is_visible("Two sips")
  save_as(tab, "Cup 1")
  wait(20500ms)
  expect logbook(tab) == ["My cup 1 190 10 0"] and places(tab) == ["Cup 1 {good_score}"]

  move_the_lip(tab)
  save_as(tab, "Cup 2")
  choose(tab, "Cup 2")
  wait(4s)
  click(tab, "Bump")
  click(tab, "Start a new cup")
  answer(tab, "Replace it")
  draw(tab, :wall, [(53.0, 40.0), (63.0, 40.0), (63.0, 50.0), (53.0, 50.0), (53.0, 40.0)])
  save_as(tab, "Cup 3")
  choose(tab, "Cup 3")
  wait(15200ms)
  expect tab.has_text(css(".tests [role=status]"), "of the 200. Make it roomier")
  expect places(tab) == ["Cup 1 {good_score}", "Cup 2 No score yet", "Cup 3 No score yet"]
}

test "a shelved cup's warning goes when a new cup takes its place, and stays for a copy of it" {
  set_time_limit(10m)
  tab = open_my_cup(has_gpu: true)
  draw(tab, :wall, [(50.0, 35.0), (70.0, 35.0), (70.0, 55.0), (50.0, 55.0), (50.0, 35.0)])
  touch(tab, :squeeze, (60.0, 45.0))
  save_as(tab, "Box")
  choose(tab, "Box")
  wait(15200ms)
  expect tab.has_text(css(".tests [role=status]"), "The cup took only")

  is_copied = each(false, true)
  if is_copied { touch(tab, :eraser, far_corner) } else { click(tab, "Start a new cup") }
  answer(tab, "Replace it")
  expect is_showing(tab, :own)
  expect tab.has_text(css(".tests [role=status]"), "The cup took only") == is_copied
}

const box_warning =
  "The cup took only 71 mL of the 200. Make it roomier, or squeeze somewhere else."

// Box is on show, with its warning. My cup is the same, but for a hole in its right wall.
fn open_on_short_box() -> BrowserTab {
  tab = open_my_cup(has_gpu: true)
  draw(tab, :wall, [(50.0, 35.0), (70.0, 35.0), (70.0, 55.0), (50.0, 55.0), (50.0, 35.0)])
  touch(tab, :squeeze, (60.0, 45.0))
  save_as(tab, "Box")
  touch(tab, :eraser, (70.0, 45.0))
  choose(tab, "Box")
  wait(15200ms)
  expect trial_status(tab) == [box_warning]
  tab
}

test "a shelved cup's warning stays through Undo, for as long as My cup begins with its strokes" {
  set_time_limit(10m)
  tab = open_on_short_box()
  touch(tab, :eraser, far_corner)
  answer(tab, "Replace it")
  expect trial_status(tab) == [box_warning]

  click(tab, "Undo")
  expect not has_wall_at(stored_cup(tab), 70, 45) and trial_status(tab) == [box_warning]
  click(tab, "Undo")
  expect has_wall_at(stored_cup(tab), 70, 45) and trial_status(tab) == [box_warning]
  click(tab, "Undo")
  expect not has_wall_at(stored_cup(tab), 50, 45) and not tab.is_visible(box_warning)
}

test "Undo doesn't bring back a shelved cup's warning, once a new cup has taken it away" {
  set_time_limit(10m)
  tab = open_on_short_box()
  click(tab, "Start a new cup")
  answer(tab, "Replace it")
  expect not tab.is_visible(box_warning)
  click(tab, "Undo")
  expect has_wall_at(stored_cup(tab), 50, 45) and not tab.is_visible(box_warning)
}

test "a trial that ends while a cup is being named still scores it" {
  set_time_limit(10m)
  tab = open_on(Cup.waxed.design())
  click(tab, "Run a trial")
  click(tab, "Save to shelf")
  tab.type("Name", "Wax")
  wait(28500ms)
  click(tab, "Save")
  expect places(tab) == ["Wax 0 drunk, 0 held, 200 floating"]
}

test "a score that can't be stored is told of, and the next trial of the same cup gives it" {
  set_time_limit(10m)
  tab = open_on(Cup.waxed.design())
  save_as(tab, "Wax")
  tab.set_storage_full(true)
  run_trial(tab)
  reason = "This browser couldn't store a score. Make room, and run that trial again."
  expect places(tab) == ["Wax No score yet"] and tab.is_visible(reason)

  tab.set_storage_full(false)
  click(tab, "Waxed cone")
  wait(28500ms)
  expect places(tab) == ["Wax 0 drunk, 0 held, 200 floating"] and not tab.is_visible(reason)
}

test "a score from before sips had a limit gives way to a new trial's, and its cup stays" {
  set_time_limit(10m)
  design = `{"strokes":[{"brush":"wall","start":{"x":130,"y":80},"end":{"x":135,"y":80}}],`
    + `"lip":{"x":58,"y":45},"spout":{"x":58,"y":45}}`
  score = `{"drunk":190,"held":0,"floating":10}`

  // One cup was saved with its score, and the other was given it later.
  first = `{"id":"a","turn":1,"name":"Bare","design":` + design + `,"score":` + score + "}"
  second = `{"id":"b","turn":2,"name":"Cup 2","design":` + design.replace("135", "134") + "}"
  tab = open_blank_tab()
  tab.store(:local, "shelf/cup/a", first)
  tab.store(:local, "shelf/cup/b", second)
  tab.store(:local, "shelf/name/b", "Later")
  tab.store(:local, "shelf/score/b", score)
  tab.visit("/")
  expect places(tab) == ["Bare No score yet", "Later No score yet"]

  choose(tab, "Bare")
  wait(28500ms)
  tab.reload()
  expect places(tab) == ["Bare 60 drunk, 0 held, 140 floating", "Later No score yet"]
  expect tab.stored(:local, "shelf/cup/a") == first
}

// ## Renaming and removing

fn rename(tab: BrowserTab, name: Str, new_name: Str) {
  click(tab, "Rename {name}")
  expect tab.value("Name") == name
  give_name(tab, new_name)
}

// Its shelf has Good and Dry, and My cup is the same as Dry.
fn open_with_two_cups() -> BrowserTab {
  tab = open_tab("/")
  make_the_copy(tab)
  save_as(tab, "Good")
  move_the_lip(tab)
  save_as(tab, "Dry")
  tab
}

test "a cup is renamed by the same rules, and may change only its name's case" {
  set_time_limit(5m)
  tab = open_with_two_cups()
  rename(tab, "Good", "dry")
  expect reasons(tab) == ["There's already a cup called Dry."]
  tab.set_storage_full(true)
  give_name(tab, "Better")
  expect reasons(tab) == [no_storage] and names(tab) == ["Good", "Dry"]

  tab.set_storage_full(false)
  give_name(tab, " GOOD ")
  tab.reload()
  expect names(tab) == ["GOOD", "Dry"]
}

test "saving, renaming and removing leave the trial, the drink, My cup and Undo alone" {
  set_time_limit(5m)
  tab = open_with_two_cups()
  own = stored_cup(tab)
  tab.click("Run a trial")
  wait(4s)
  tab.set_storage_full(true)
  remove(tab, "Dry")
  tab.set_storage_full(false)
  save_as(tab, "Again")
  rename(tab, "Again", "Still dry")
  expect names(tab) == ["Good", "Still dry"] and stored_cup(tab) == own
  expect tab.is_visible("Letting it find its shape") and figures(tab).served == 200

  click(tab, "Undo")
  expect stored_cup(tab).lip == vec2(101, 45) and names(tab) == ["Good", "Still dry"]
}

test "the shelf works by keyboard, and keeping a cup is the default" {
  set_time_limit(5m)
  tab = open_with_two_cups()
  for key in ["tab", "enter"] { tab.press(key) }
  let_page_respond()
  expect tab.has_text(css(".lesson"), "This is Good")
  for key in ["tab", "enter", "x", "enter"] { tab.press(key) }
  expect names(tab) == ["x", "Dry"] and tab.is_focused("Rename x")

  tab.press("tab")
  for key in ["enter", "escape"] {
    tab.press("enter")
    expect tab.is_focused("Keep it")
    tab.press(key)
    expect names(tab) == ["x", "Dry"] and tab.is_focused("Remove x")
  }

  for key in ["enter", "tab", "enter"] { tab.press(key) }
  let_page_respond()
  expect names(tab) == ["Dry"] and is_showing(tab, :own) and tab.is_focused(css("#shelf"))
}

// ## Two tabs

test "two tabs share a shelf, and each follows the other's scores, renaming and removing" {
  set_time_limit(10m)
  (first, second) = (open_tab("/"), open_tab("/"))
  make_the_copy(first)
  save_as(first, "Cup 1")
  click(second, "My cup")
  move_the_lip(second)
  save_as(second, "Cup 2")
  expect names(first) == names(second) == ["Cup 1", "Cup 2"]

  choose(first, "Cup 1")
  rename(second, "Cup 1", "Best")
  wait(28500ms)
  expect logbook(first) == ["Best 190 10 0"]
  expect places(first) == places(second) == ["Best {good_score}", "Cup 2 No score yet"]

  click(first, "Run a trial")
  remove(second, "Best")
  expect is_showing(first, :own) and first.is_visible("Run a trial")
  expect logbook(first) == ["Best 190 10 0"]

  rename(first, "Cup 2", "Best")
  choose(first, "Best")
  wait(28500ms)
  expect logbook(first) == ["Best 190 10 0", "Best 0 200 0"] and logbook(second).is_empty()

  // A hidden tab's line still ends up with the last name that its cup had.
  first.hide()
  rename(second, "Best", "Worst")
  remove(second, "Worst")
  first.show()
  let_page_respond()
  expect logbook(first) == ["Best 190 10 0", "Worst 0 200 0"] and is_showing(first, :own)
}

test "what another tab does while a name is being typed still counts" {
  set_time_limit(5m)
  first = open_with_two_cups()
  second = open_tab("/")
  click(first, "Rename Good")
  rename(second, "Dry", "Best")
  give_name(first, "best")
  expect reasons(first) == ["There's already a cup called Best."]

  remove(second, "Good")
  expect questions(first).is_empty() and names(first) == ["Best"]
}

// Takes every cup off the shelf, as another tab might while this one is frozen.
fn empty_unheard(tab: BrowserTab) {
  for key in tab.stored_keys(:local) {
    if key.starts_with("shelf/") { tab.store(:local, key, none, is_heard: false) }
  }
}

test "a tab that slept through a change to the shelf catches up when it's shown" {
  set_time_limit(5m)
  tab = open_with_two_cups()
  choose(tab, "Good")
  tab.hide()
  empty_unheard(tab)
  tab.show()
  let_page_respond()
  expect names(tab).is_empty() and is_showing(tab, :own)
}

test "a tab that slept through a removal doesn't draw on My cup in the removed cup's place" {
  set_time_limit(5m)
  tab = open_with_two_cups()
  own = stored_cup(tab)
  choose(tab, "Good")
  empty_unheard(tab)
  touch(tab, :eraser, far_corner)
  expect names(tab).is_empty() and questions(tab).is_empty()
  expect is_showing(tab, :own) and stored_cup(tab) == own
}

// ## A full shelf

// Its shelf has "Cup 1" to "Cup 12", the first seven of which are like the ready-made cups.
fn fill_shelf(tab: BrowserTab) {
  for number in 1..=12 {
    like = cups.ready_made[(number - 1) % 7].design()
    design = Frozen.of(if number <= 7 { like } else { Design { ..like, lip: vec2(130, 10) } })
    score = Score { drunk: 0, held: 100, floating: 100, edition: trial.edition }
    cup = Shelved { id: "{number}", turn: number, name: "Cup {number}", design, score }
    tab.store(:local, "shelf/cup/{number}", json.encode(cup))
  }

  let_page_respond()
}

test "a thirteenth cup is refused, until one is removed, whose name is then suggested" {
  set_time_limit(5m)
  tab = open_tab("/")
  fill_shelf(tab)
  make_the_copy(tab)
  expect_outright_refusal(tab, "The shelf is full, with 12 cups. Remove one first.")
  click(tab, "Remove Cup 3")
  tab.press("escape")
  expect questions(tab).is_empty() and names(tab) == List.filled_by(12, at => "Cup {at + 1}")

  remove(tab, "Cup 3")
  click(tab, "Save to shelf")
  expect tab.value("Name") == "Cup 3"
  click(tab, "Save")
  expect names(tab).size == 12 and names(tab)[11] == "Cup 3"
}

test "a shelf that fills while a name is being typed refuses it, and the name box stays" {
  set_time_limit(5m)
  tab = open_tab("/")
  make_the_copy(tab)
  click(tab, "Save to shelf")
  fill_shelf(tab)
  give_name(tab, "Late")
  expect reasons(tab) == ["The shelf is full, with 12 cups. Remove one first."]
  expect tab.value("Name") == "Late" and names(tab).size == 12
}

fn expect_on_screen(tab: BrowserTab, target: Str) {
  box = tab.bounding_box(target)
  expect box.x >= 0 and box.x + box.width <= 390 and box.y > -1 and box.y + box.height <= 800
  expect not tab.overflows_horizontally(target) and not tab.overflows_horizontally(css("html"))
}

test "on a phone, each of twelve cups can be seen, chosen, given the widest name and removed" {
  set_time_limit(5m)
  tab = open_phone(390, 800)
  fill_shelf(tab)
  expect tab.bounding_boxes(css(".sketch")).count(box => box.width >= 64) == 12
  for number in reverse 1..=12 {
    tab.tap(css(".shelf .name", text: "Cup {number}"))
    let_page_respond()
    expect tab.has_text(css(".lesson"), "This is Cup {number},")
    expect_on_screen(tab, css("canvas"))

    wide = "W".repeat(24)
    rename(tab, "Cup {number}", wide)
    tab.scroll_by("Rename {wide}", 0, 200)
    expect_on_screen(tab, css(".shelf li:last-child"))
    tab.tap("Remove {wide}")
    expect_on_screen(tab, css("dialog"))
    answer(tab, "Remove it")
    expect names(tab).size == number - 1
  }
}

test "the tour leaves the shelf out, and scores only the cups that are the same as its own" {
  set_time_limit(15m)
  tab = open_tab("/")
  fill_shelf(tab)
  wait(7 * 28s + 1s)
  expect is_showing(tab, :teardrop) and tab.is_visible("Stop the trial")
  tab.hover(css(".log h2"))
  expect logbook(tab) == [
    "Teardrop 190 10 0",
    "Nautilus 188 12 0",
    "Scallop 186 14 0",
    "Painted straw 143 57 0",
    "Earth mug 0 58 142",
    "Trumpet 0 200 0",
    "Waxed cone 0 0 200",
  ]
  expect names(tab) == [1, 5, 3, 7, 2, 4, 6, 8, 9, 10, 11, 12].map(number => "Cup {number}")
  expect places(tab)[4] == "Cup 2 0 drunk, 58 held, 142 floating"
  expect places(tab)[7] == "Cup 8 0 drunk, 100 held, 100 floating"
}
