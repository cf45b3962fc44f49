// Saves My cup in the browser, and goes on trying while there's no room for it.
import json
import page { Storage }
import storage
import ../design { Design }
import ../own_versions { DatedCup, Versions }

const key = "own-cup"

// Once a slot has failed to save, it stops hearing other tabs, so their saves are read directly.
live slot = storage.slot(key, DatedCup.blank())
live other_tabs = storage.watch(key, on.outside_change: catch_up())

var versions = Versions(@slot.value)
var last_text = Storage.get(:local, key)
var is_changed_elsewhere = false

pub fn own_cup() -> Design { @versions.in_tab.design() }

// Whether another tab's cup has become this one's, since this was last asked.
pub fn take_news() -> Bool { replace(edit @is_changed_elsewhere, false) }

pub fn look_again() {
  text = Storage.get(:local, key)
  if text == @last_text { return }
  before = own_cup()
  @versions.hear(json.try_decode<DatedCup>(text else ""))
  @last_text = text
  if own_cup() != before { @is_changed_elsewhere = true }
}

// A change that's still being made isn't saved yet, but already counts as newer than any late save.
pub fn note_change(cup: Design) { @versions.note_change(cup, Clock.now().ms()) }

pub fn save_change(cup: Design) {
  note_change(cup)
  if not @versions.is_saved() { save() }
}

fn save() {
  @slot.set(@versions.in_tab)
  if @slot.has_failed { return }
  @versions.note_saved()
  @last_text = Storage.get(:local, key)
}

// If another tab's cup has been taken up, this stores it again as it is, which ends the notice.
fn catch_up() {
  // A late save is made only just after a look at what the other tabs have saved.
  claim before save() { look_again called }

  look_again()
  if @slot.has_failed { save() }
}

// Nothing tells a page that room has been made.
task wait_for_room {
  run while @slot.has_failed

  loop {
    await sleep(5s)
    catch_up()
  }
}
