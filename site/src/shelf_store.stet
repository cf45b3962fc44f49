// Keeps the shelf in the browser. Tabs have no lock on its storage, so if the shelf were one value,
// one tab's score could write over another's new cup. Instead each cup has a key of its own, which
// is written once, and a later name or score goes under another key. Each change is one write, so
// it happens wholly or not at all.
import json
import page { Storage }
import ./cups { ShelfId }
import ./logbook { Line }
import ./shelf { Refusal, Score, Shelf, Shelved }
import ./trial

pub const prefix = "shelf/"
const cup_prefix = "shelf/cup/"

fn cup_key(id: ShelfId) -> Text { "{cup_prefix}{id}" }

fn name_key(id: ShelfId) -> Text { "shelf/name/{id}" }

// Each edition has its own key, so a tab that still has an older page can't write over a new score.
fn score_key(id: ShelfId, edition: Int = trial.edition) -> Text {
  if edition == 1 { "shelf/score/{id}" } else { "shelf/score-{edition}/{id}" }
}

// A drawing may be large, and never changes, so those in `known` aren't read again.
pub fn load(known: Shelf = Shelf {}) -> Shelf {
  // No cup has a score from a trial with other rules.
  claim every cup in result.cups {
    if cup.score is some(score) { score.edition == trial.edition }
  }

  ids = Storage.keys(:local).filter_map(key => key.strip_prefix(cup_prefix).map(id => Text(id)))
  Shelf { cups: ids.filter_map(id => load_cup(id, known)) }
}

// What can't be read is passed over, and left where it is.
fn load_cup(id: ShelfId, known: Shelf) -> Shelved? {
  was = if known.find(id) is some(cup) {
    cup
  } else {
    try json.try_decode<Shelved>(try Storage.get(:local, cup_key(id)))
  }

  name = Storage.get(:local, name_key(id)) else was.name
  later = json.try_decode<Score>(Storage.get(:local, score_key(id)) else "")
  score = if later is none { was.score } else { later }
  Shelved { ..was, id, name, score: if score?.edition == trial.edition { score } else { none } }
}

pub fn add(cup: Shelved) fails Refusal {
  // It never writes over anything.
  claim before Storage.set_if_unchanged(_, _, was, _) { was is none }

  if not Storage.set_if_unchanged(:local, cup_key(cup.id), none, json.encode(cup)) {
    fail Refusal.no_storage
  }
}

pub fn rename(id: ShelfId, name: Str) fails Refusal {
  claim before Storage.set(_, key, _) { not key.starts_with(cup_prefix) }

  if not Storage.set(:local, name_key(id), name) { fail Refusal.no_storage }
}

// Gives a finished trial's score to the cup that's the same as the one tried, if it's on the shelf.
pub fn give_score(shelf: Shelf, line: Line) fails Refusal {
  claim before write_score(id, score) {
    score == Score.from(line.report)
      and any cup in shelf.cups { cup.id == id and cup.design.value == line.design.value }
  }

  score = Score.from(line.report)
  for cup in shelf.cups {
    if cup.design.value == line.design.value and cup.score != score { write_score(cup.id, score) }
  }
}

fn write_score(id: ShelfId, score: Score) fails Refusal {
  claim before Storage.set(_, key, _) { not key.starts_with(cup_prefix) }

  if not Storage.set(:local, score_key(id), json.encode(score)) { fail Refusal.no_storage }
}

pub fn remove(id: ShelfId) fails Refusal {
  // It writes nothing, and takes away no other cup.
  claim before Storage.set(_, key, text) {
    text is none and (key == "{cup_prefix}{id}" or not key.starts_with(cup_prefix))
  }

  score_keys = List.filled_by(trial.edition, at => score_key(id, edition: at + 1))
  for key in [cup_key(id), name_key(id)] + score_keys {
    if not Storage.set(:local, key, none) { fail Refusal.no_storage }
  }
}
