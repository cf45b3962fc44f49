// My cup has two versions, this tab's and the one in storage. This decides which one wins, when
// another tab saves. page/autosave.stet does the reading and writing.
import json { Json }
import shading { Vec2 }
import ./cups { Cup }
import ./design { Design }
import ./vessel { Stroke }

// My cup in the form that's stored. `drawn_at` is when its strokes or lip last changed, by the
// clock's milliseconds, which may be long before there was room to store it.
//
// An older page stores a bare `Design`. This repeats that type's fields, in place of holding one,
// so that each page can read what the other has stored.
pub data DatedCup { strokes: List<Stroke> = [], lip: Vec2, spout: Vec2, drawn_at: Int? = none }
pub DatedCup is Json

pub fn DatedCup.of(cup: Design, drawn_at: Int? = none) -> DatedCup {
  DatedCup { strokes: cup.strokes, lip: cup.lip, spout: cup.spout, drawn_at }
}

pub fn DatedCup.blank() -> DatedCup { DatedCup.of(Cup.own.design()) }

pub fn DatedCup.design(self) -> Design { Design { strokes: @strokes, lip: @lip, spout: @spout } }

// A squeeze moves the spout, but isn't drawing.
fn DatedCup.is_drawn_like(self, other: DatedCup) -> Bool {
  @strokes == other.strokes and @lip == other.lip
}

fn DatedCup.is_same_cup(self, other: DatedCup) -> Bool {
  @is_drawn_like(other) and @spout == other.spout
}

// An older page's cup has no time, but it was stored as soon as it was drawn.
fn DatedCup.is_older_than(self, other: DatedCup) -> Bool {
  @drawn_at is some(time) and other.drawn_at is some(later) and time < later
}

// `in_storage` is the version that this tab last found or put there.
pub type Versions { pub readonly in_tab: DatedCup, in_storage: DatedCup }

pub fn Versions.new(stored: DatedCup) -> Versions {
  Versions { in_tab: stored, in_storage: stored }
}

pub fn Versions.is_saved(self) -> Bool { @in_tab.is_same_cup(@in_storage) }

pub fn Versions.note_change(edit self, cup: Design, now: Int) {
  claim identical(@in_tab.design(), cup) and identical(@in_storage, old @in_storage)
  claim @in_tab.drawn_at
    == if @in_tab.is_drawn_like(old @in_tab) { old @in_tab.drawn_at } else { now }

  var changed = DatedCup.of(cup, drawn_at: now)
  if changed.is_drawn_like(@in_tab) { changed.drawn_at = @in_tab.drawn_at }
  @in_tab = changed
}

pub fn Versions.note_saved(edit self) { @in_storage = @in_tab }

// Whether another tab has drawn this since this tab last looked, and no earlier than it last drew.
spec fn Versions.is_newer_drawing(self, theirs: DatedCup) -> Bool {
  not theirs.is_drawn_like(@in_storage) and not theirs.is_older_than(@in_tab)
}

// Storage has been changed from outside, and has this in it, or else no cup.
pub fn Versions.hear(edit self, found: DatedCup?) {
  // What another tab has drawn since is taken up, so a late save can't write over it.
  claim if found is some(theirs) and (old self).is_newer_drawing(theirs) {
    identical(@in_tab, theirs)
  }

  // An unsaved change gives way to nothing but a newer drawing.
  claim identical(@in_tab, old @in_tab)
    or (old self).is_saved()
    or (found is some(theirs) and (old self).is_newer_drawing(theirs))

  // A tab that has nothing to save follows the others.
  claim if (old self).is_saved() and found is some(theirs) { identical(@in_tab, theirs) }

  is_newer =
    found is some(cup) and not (cup.is_drawn_like(@in_storage) or cup.is_older_than(@in_tab))
  follows = is_newer or @is_saved()
  @in_storage = found else DatedCup.blank()
  if follows { @in_tab = @in_storage }
}
