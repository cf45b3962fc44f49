// The shelf as this tab last saw it, and what the person is doing with it.
import page
import storage
import widgets/dialog
import ../cups { ShelfId }
import ../design { Design }
import ../logbook { Line }
import ../shelf { Refusal, Shelf, Shelved }
import ../shelf_store

// What a name is being asked for.
pub type Naming = new_cup(Design) | shelved_cup(id: ShelfId, name: Text)

// What has become of a shelved cup, in this tab or another.
pub type News = renamed(id: ShelfId, name: Text) | removed(id: ShelfId)

pub var shelf = shelf_store.load()
pub var naming: Naming? = none
pub var refusal: Refusal? = none

// Why a cup can't be saved under any name, while the person is being told so.
pub var objection: Refusal? = none

// What went wrong outside any dialog, if the last such change couldn't be stored.
pub var trouble: Text? = none

// A hidden tab's world stands still, so this waits for it, in order.
var news: List<News> = []

live other_tabs = storage.watch(shelf_store.prefix, on.outside_change: look_again())

// A tab that the browser had frozen may not have heard another's changes.
task catch_up {
  loop {
    await Window.wait_for(["visibilitychange", "pageshow"])
    look_again()
  }
}

pub fn look_again() {
  now = shelf_store.load(@shelf)
  for was in @shelf.cups {
    match now.find(was.id) {
      some(cup) => if cup.name != was.name { @news.push(:renamed(cup.id, cup.name)) }
      none => @news.push(:removed(was.id))
    }
  }

  if @naming is :shelved_cup(id, _) and now.find(id) is none { stop_naming() }
  @shelf = now
}

pub fn take_news() -> List<News> { replace(edit @news, []) }

// If no name would do, the person is told so, and isn't asked for one.
pub fn ask_to_save(design: Design) {
  look_again()
  @objection = @shelf.objection_to(design)
  if @objection is none { (@naming, @refusal) = (:new_cup(design), none) }
}

pub fn close_objection() { @objection = none }

pub fn ask_to_rename(cup: Shelved) { (@naming, @refusal) = (:shelved_cup(cup.id, cup.name), none) }

pub fn stop_naming() { @naming = none }

// `lines` are the logbook's, from which a new cup may get its score.
pub fn give_name(typed: Str, lines: [Line]) {
  look_again()
  match @naming else return {
    :new_cup(design) => shelf_store.add(@shelf.admit(page.uuid(), typed, design, lines))
    :shelved_cup(id, _) => shelf_store.rename(id, @shelf.name_for(id, typed))
  } catch refused {
    @refusal = refused
    return
  }

  stop_naming()
  look_again()
}

pub fn give_score(line: Line) {
  look_again()
  shelf_store.give_score(@shelf, line) catch _ {
    @trouble = "This browser couldn't store a score. Make room, and run that trial again."
    return
  }

  @trouble = none
  look_again()
}

pub action ask_to_remove(id: ShelfId, name: Text) {
  skip if running

  is_agreed = await dialog.confirm(
    "Remove {name} from the shelf?",
    detail: "Undo can't bring it back.",
    accept: "Remove it",
    decline: "Keep it",
    is_destructive: true,
  )
  if not is_agreed { return }
  @trouble = none
  shelf_store.remove(id) catch _ { @trouble = "This browser wouldn't remove {name}." }
  look_again()

  // The button that had the focus has gone.
  Window.focus("shelf")
}
