// Decides whose My cup is kept, when this tab has a change that isn't stored, and another tab
// saves.
import json { Json }
import shading { Vec2 }
import ./cups { Cup }
import ./design { Design }
import ./vessel { Stroke }

// My cup as it's stored. `drawn_at` is when its strokes or lip last changed, by the clock's
// milliseconds, which may be long before there was room to store it. An older page leaves that out.
pub data Kept { strokes: List<Stroke> = [], lip: Vec2, spout: Vec2, drawn_at: Int? = none }
pub Kept is Json

pub fn Kept.of(cup: Design, drawn_at: Int? = none) -> Kept {
  Kept { strokes: cup.strokes, lip: cup.lip, spout: cup.spout, drawn_at }
}

pub fn Kept.blank() -> Kept { Kept.of(Cup.own.design()) }

pub fn Kept.design(self) -> Design { Design { strokes: @strokes, lip: @lip, spout: @spout } }

// A squeeze moves the spout, but isn't drawing.
fn Kept.is_drawn_like(self, other: Kept) -> Bool { @strokes == other.strokes and @lip == other.lip }

fn Kept.is_same_cup(self, other: Kept) -> Bool { @is_drawn_like(other) and @spout == other.spout }

// An older page's cup has no time, but it was stored as soon as it was drawn.
fn Kept.is_older_than(self, other: Kept) -> Bool {
  @drawn_at is some(time) and other.drawn_at is some(later) and time < later
}

// `own` is this tab's My cup, and `stored` is the one that it last found or put in storage.
pub type Keeping { pub readonly own: Kept, stored: Kept }

pub fn Keeping.new(stored: Kept) -> Keeping { Keeping { own: stored, stored } }

pub fn Keeping.is_saved(self) -> Bool { @own.is_same_cup(@stored) }

pub fn Keeping.note_change(edit self, cup: Design, now: Int) {
  claim identical(@own.design(), cup) and identical(@stored, old @stored)
  claim @own.drawn_at == if @own.is_drawn_like(old @own) { old @own.drawn_at } else { now }

  var changed = Kept.of(cup, drawn_at: now)
  if changed.is_drawn_like(@own) { changed.drawn_at = @own.drawn_at }
  @own = changed
}

pub fn Keeping.note_saved(edit self) { @stored = @own }

// Storage has been changed from outside, and has this in it, or else no cup.
pub fn Keeping.hear(edit self, found: Kept?) {
  // What another tab has drawn since is taken up, so a late save can't write over it.
  claim if found is some(theirs)
      and not theirs.is_drawn_like(old @stored)
      and not theirs.is_older_than(old @own) {
    identical(@own, theirs)
  }

  // An unsaved change gives way to nothing but a newer drawing.
  claim identical(@own, old @own)
    or (old self).is_saved()
    or (found is some(theirs)
      and not theirs.is_drawn_like(old @stored)
      and not theirs.is_older_than(old @own))

  // A tab that has nothing to save follows the others.
  claim if (old self).is_saved() and found is some(theirs) { identical(@own, theirs) }

  is_newer = found is some(cup) and not (cup.is_drawn_like(@stored) or cup.is_older_than(@own))
  follows = is_newer or @is_saved()
  @stored = found else Kept.blank()
  if follows { @own = @stored }
}
