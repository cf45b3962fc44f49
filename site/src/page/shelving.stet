// The shelf as this tab last saw it, and what the person is doing with it.
import page
import storage
import ../design { Design }
import ../logbook { Line }
import ../shelf { Refusal, Shelf }
import ../shelf_store

// What a name is being asked for.
pub type Naming = new_cup(Design)

pub var shelf = shelf_store.load()
pub var naming: Naming? = none
pub var refusal: Refusal? = none

// What went wrong outside any dialog, if the last such change couldn't be stored.
pub var trouble: Text? = none

live other_tabs = storage.watch(shelf_store.prefix, on.outside_change: look_again())

pub fn look_again() { @shelf = shelf_store.load(@shelf) }

// If no name would do, the person is told at once.
pub fn ask_to_save(design: Design) {
  look_again()
  (@naming, @refusal) = (:new_cup(design), @shelf.objection_to(design))
}

pub fn stop_naming() { @naming = none }

// `lines` are the logbook's, from which a new cup may get its score.
pub fn give_name(typed: Str, lines: [Line]) {
  look_again()
  match @naming else return {
    :new_cup(design) => shelf_store.add(@shelf.admit(page.uuid(), typed, design, lines))
  } catch refused {
    @refusal = refused
    return
  }

  stop_naming()
  look_again()
}

pub fn give_score(line: Line) {
  look_again()
  shelf_store.give_score(@shelf, line) catch _ {
    @trouble = "This browser couldn't store a score. Make room, and run that trial again."
    return
  }

  @trouble = none
  look_again()
}
