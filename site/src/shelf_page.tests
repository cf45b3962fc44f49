// The shelf, as a person uses it.
import json
import shading { vec2 }
import test_tabs { BrowserTab, css, open_blank_tab, open_tab, role, wait }
import ./cups { Cup }
import ./design { Design }
import ./keeping { answer, is_showing, kept_cup, open_phone, questions }
import ./viewer { drag, figures }

with test_tabs

fn touch(tab: BrowserTab, tool: Str, x: F64, y: F64) {
  tab.click(tool)
  drag(tab, (x, y), (x, y))
}

// On a first visit, this makes My cup one that scores 190, 10, 0.
fn make_the_copy(tab: BrowserTab) { touch(tab, "Loving", 130, 10) }

// The copy then scores 0, 200, 0.
fn move_the_lip(tab: BrowserTab) { touch(tab, "Lip", 130, 10) }

fn click(tab: BrowserTab, target: Str) {
  tab.click(target)
  wait(50ms)
}

fn give_name(tab: BrowserTab, name: Str) {
  tab.type("Name", name)
  tab.press("enter")
  wait(50ms)
}

fn save_as(tab: BrowserTab, name: Str, button: Str = "Save to shelf") {
  click(tab, button)
  give_name(tab, name)
  expect questions(tab).is_empty()
}

fn choose(tab: BrowserTab, name: Str) { click(tab, css(".shelf .name", text: name)) }

fn names(tab: BrowserTab) -> List<Text> { tab.texts(css(".shelf .name")) }

fn reasons(tab: BrowserTab) -> List<Text> { tab.texts(css("dialog [role=alert]")) }

// Saving has to be refused for this reason, and change nothing.
fn expect_refusal(tab: BrowserTab, name: Str, reason: Str) {
  before = (names(tab), tab.stored_keys(:local), kept_cup(tab))
  click(tab, "Save to shelf")
  give_name(tab, name)
  expect reasons(tab) == [reason]
  click(tab, "Cancel")
  expect questions(tab).is_empty()
  expect (names(tab), tab.stored_keys(:local), kept_cup(tab)) == before
}

// ## Saving

test "a cup is saved under the suggested name, and is still there after a reload" {
  set_time_limit(5m)
  tab = open_tab("/")
  purpose = "Save My cup here to keep it, with its score, while you try other ideas."
  expect tab.is_visible(purpose) and not tab.is_visible("Save to shelf")
  make_the_copy(tab)
  click(tab, "Save to shelf")
  expect tab.value("Name") == "Cup 1" and tab.is_focused("Name")
  click(tab, "Save")
  expect tab.texts(css(".shelf .name, .shelf .score")) == ["Cup 1", "No score yet"]
  expect not tab.is_visible(purpose) and is_showing(tab, :own)

  tab.reload()
  expect names(tab) == ["Cup 1"] and is_showing(tab, :teardrop)
  choose(tab, "Cup 1")
  expect tab.is_visible("This is Cup 1, from your shelf. Changing it makes a copy.")
  expect tab.is_visible("Stop the trial") and not tab.is_visible("Save to shelf")
  expect tab.attribute(css(".choice"), "aria-current") == "true"
}

test "a bad name is refused with its reason, and a good one is shown just as typed" {
  set_time_limit(5m)
  tab = open_tab("/")
  make_the_copy(tab)
  save_as(tab, "Good")
  move_the_lip(tab)
  for (name, reason) in [
    ("", "The cup needs a name."),
    ("   ", "The cup needs a name."),
    ("good", "There's already a cup called Good."),
    ("TEARDROP", "There's already a cup called Teardrop."),
    ("my cup 3", "A name can't begin with “My cup”."),
    ("abcdefghijklmnopqrstuvwxy", "A name can have up to 24 characters."),
  ] {
    expect_refusal(tab, name, reason)
  }

  save_as(tab, "abcdefghijklmnopqrstuvwx")
  touch(tab, "Lip", 120, 10)
  save_as(tab, "<b>Tea</b> ☕")
  tab.reload()
  expect names(tab) == ["Good", "abcdefghijklmnopqrstuvwx", "<b>Tea</b> ☕"]
}

test "typing a name replaces the suggestion, and doesn't mop, bump, sip or change the tool" {
  set_time_limit(5m)
  tab = open_tab("/")
  make_the_copy(tab)
  click(tab, "Run a trial")
  click(tab, "Save to shelf")
  for key in ["m", "b", "s", "space", "2", "enter"] { tab.press(key) }
  wait(50ms)
  expect names(tab) == ["mbs 2"] and tab.is_focused("Save to shelf")
  expect tab.is_visible("Stop the trial") and tab.attribute("Loving", "aria-pressed") == "true"
}

test "a cup that has only paint is refused, and is told so before it's named" {
  set_time_limit(5m)
  tab = open_tab("/")
  click(tab, "My cup")
  touch(tab, "Loving", 60, 70)
  expect_refusal(tab, "Paint", "This cup has no wall. Draw one first.")
  click(tab, "Save to shelf")
  expect reasons(tab) == ["This cup has no wall. Draw one first."]
}

const no_storage = "This browser couldn't store that. Its storage may be full or turned off."

test "with the storage full, saving is refused, and the shelf and My cup stay as they were" {
  set_time_limit(5m)
  tab = open_tab("/")
  make_the_copy(tab)
  save_as(tab, "Good")
  move_the_lip(tab)
  own = kept_cup(tab)
  tab.set_storage_full(true)
  expect_refusal(tab, "Dry", no_storage)
  tab.reload()
  expect names(tab) == ["Good"] and kept_cup(tab) == own
}

test "a My cup that was kept before there was a shelf opens unchanged, beside an empty one" {
  set_time_limit(5m)
  kept = `{"strokes":[{"brush":"wall","start":{"x":30,"y":70},"end":{"x":90,"y":70}}],`
    + `"lip":{"x":101,"y":45},"spout":{"x":58,"y":45}}`
  tab = open_blank_tab()
  tab.store(:local, "own-cup", kept)
  tab.visit("/")
  click(tab, "My cup")
  expect names(tab).is_empty() and tab.stored_keys(:local) == ["own-cup"]

  save_as(tab, "Old")
  expect names(tab) == ["Old"] and tab.stored(:local, "own-cup") == kept
}
