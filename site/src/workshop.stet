// Which cup is on the bench, and the person's own, with its history.
import shading { Vec2 }
import extra/undo
import ./cups { Cup }
import ./design { Design }
import ./vessel { Stroke, Vessel }

pub type Workshop {
  pub cup: Cup,
  pub readonly own: Design,
  history: undo.History<Design> = undo.History<Design>.new(100),
}

pub fn Workshop.new(cup: Cup, own: Design) -> Workshop { Workshop { cup, own } }

pub fn Workshop.design(self) -> Design {
  if @cup == :own { @own } else { @cup.design() }
}

// Whether the person has drawn a cup, and can't see it.
pub fn Workshop.hides_a_drawn_cup(self) -> Bool { @cup != :own and Vessel(@own.strokes).has_wall() }

// The person's own cup is just as it was, and so are its steps for Undo and Redo.
pub spec fn Workshop.keeps_cup_of(self, before: Workshop) -> Bool {
  identical((@own, @history), (before.own, before.history))
}

// Starts a change that Undo takes back in one step. A change to a ready-made or shelved cup is made
// to a copy, which takes the place of the person's own until a second Undo brings that back.
pub fn Workshop.begin_change(edit self) {
  if @cup != :own { @replace_own(@cup.design()) }
  @history.record(@own)
}

pub fn Workshop.add(edit self, stroke: Stroke) { @own.strokes.push(stroke) }

pub fn Workshop.move_lip(edit self, place: Vec2) { @own.lip = place }

// A trial of the person's own cup is served wherever they last squeezed.
pub fn Workshop.move_spout(edit self, place: Vec2) {
  if @cup == :own { @own.spout = place }
}

// Shows this as the person's own cup. One Undo brings back the cup that it replaces.
pub fn Workshop.replace_own(edit self, take own: Design) {
  @history.record(@own)
  (@cup, @own) = (:own, own)
}

// Another tab's work is one more step, so Undo can still reach all that was made in this one.
pub fn Workshop.adopt(edit self, own: Design) {
  if (own.strokes, own.lip) != (@own.strokes, @own.lip) { @history.record(@own) }
  @own = own
}

pub fn Workshop.can_undo(self) -> Bool { @cup == :own and @history.can_undo() }

pub fn Workshop.can_redo(self) -> Bool { @cup == :own and @history.can_redo() }

pub fn Workshop.undo(edit self) {
  if @can_undo() { @history.undo(edit @own) }
}

pub fn Workshop.redo(edit self) {
  if @can_redo() { @history.redo(edit @own) }
}
