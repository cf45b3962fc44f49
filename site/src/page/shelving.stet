// The shelf as this tab last saw it, and what the person is doing with it.
import page
import storage
import widgets/dialog
import ../cups { ShelfId }
import ../design { Design }
import ../logbook { Line }
import ../shelf { Refusal, Shelf, Shelved }
import ../shelf_store

// What a name is being asked for.
pub type Naming = new_cup(Design) | shelved_cup(id: ShelfId, name: Text)

// What the shelf's dialog is open for. It asks for a name, and says why if the last one that was
// given was refused. Or else it just says why no name would do.
pub type Prompt = ask_name(Naming, refusal: Refusal?) | refuse(Refusal)

// What has become of a shelved cup, in this tab or another.
pub type News = renamed(id: ShelfId, name: Text) | removed(id: ShelfId)

pub var shelf = shelf_store.load()
pub var prompt: Prompt? = none

// A score or a removal has no dialog open, so if the last one was refused, the shelf itself says
// so.
pub var refusal_on_shelf: Refusal? = none

// A hidden tab's world stands still, so this waits for it, in order.
var news: List<News> = []

live other_tabs = storage.watch(shelf_store.prefix, on.outside_change: look_again())

// A tab that the browser had frozen may not have heard another's changes.
task catch_up {
  loop {
    await Window.wait_for(["visibilitychange", "pageshow"])
    look_again()
  }
}

pub fn look_again() {
  now = shelf_store.load(@shelf)
  for was in @shelf.cups {
    match now.find(was.id) {
      some(cup) => if cup.name != was.name { @news.push(:renamed(cup.id, cup.name)) }
      none => @news.push(:removed(was.id))
    }
  }

  if @prompt is :ask_name(:shelved_cup(id, _), _) and now.find(id) is none { close_prompt() }
  @shelf = now
}

pub fn take_news() -> List<News> { replace(edit @news, []) }

// If no name would do, the person is told so, and isn't asked for one.
pub fn ask_to_save(design: Design) {
  look_again()
  @prompt = match @shelf.refusal_of(design) {
    some(refusal) => :refuse(refusal)
    none => :ask_name(:new_cup(design), none)
  }
}

pub fn ask_to_rename(cup: Shelved) { @prompt = :ask_name(:shelved_cup(cup.id, cup.name), none) }

pub fn close_prompt() { @prompt = none }

// `lines` are the logbook's, from which a new cup may get its score.
pub fn give_name(typed: Str, lines: [Line]) {
  look_again()
  some(:ask_name(naming, _)) = @prompt else return
  match naming {
    :new_cup(design) => shelf_store.add(@shelf.admit(page.uuid(), typed, design, lines))
    :shelved_cup(id, _) => shelf_store.rename(id, @shelf.name_for(id, typed))
  } catch refusal {
    @prompt = :ask_name(naming, refusal)
    return
  }

  close_prompt()
  look_again()
}

pub fn give_score(line: Line) {
  look_again()
  shelf_store.give_score(@shelf, line) catch _ {
    @refusal_on_shelf = :score_not_stored
    return
  }

  @refusal_on_shelf = none
  look_again()
}

pub action ask_to_remove(id: ShelfId, name: Text) {
  skip if running

  is_agreed = await dialog.confirm(
    "Remove {name} from the shelf?",
    detail: "Undo can't bring it back.",
    accept: "Remove it",
    decline: "Keep it",
    is_destructive: true,
  )
  if not is_agreed { return }
  @refusal_on_shelf = none
  shelf_store.remove(id) catch _ { @refusal_on_shelf = :not_removed(name) }
  look_again()

  // The button that had the focus has gone.
  Window.focus("shelf")
}
