// The shelf's rules: what may go on it, under which name, and in which order it's shown.
import json { Json }
import unicode
import ./cups { Cup, ShelfId }
import ./design { Design }
import ./logbook { Line, Report }
import ./trial
import ./vessel { Vessel }
import ./wording

pub const capacity = 12
const longest_name = 24

pub type Milliliters = Int where 0 <= it <= 200

// `edition` is that of the trial that gave it. The first edition's scores were stored without one.
pub data Score { drunk: Milliliters, held: Milliliters, floating: Milliliters, edition: Int = 1 }
  where drunk + held + floating == 200

pub Score is Json { is_saved = true }

pub fn Score.from(report: Report) -> Score {
  claim (result.drunk, result.held, result.floating) == (report.drunk, report.held, report.floating)
  claim result.edition == trial.edition

  Score {
    drunk: report.drunk,
    held: report.held,
    floating: report.floating,
    edition: trial.edition,
  }
}

// `turn` is higher for a cup that was saved later.
pub data Shelved { key id: ShelfId, turn: Int, name: Text, design: Frozen<Design>, score: Score? }
pub Shelved is Json { is_saved = true }

pub fn Shelved.cup(self) -> Cup { :shelved(@id, @name, @design) }

// Why the shelf wouldn't make a change, or the browser couldn't store it.
pub type Refusal =
  | no_wall
  | already_shelved(name: Text)
  | full
  | no_name
  | long_name
  | name_like_my_cup
  | name_taken(name: Text)
  | no_storage
  | score_not_stored
  | not_removed(name: Text)

pub table Refusal.reason(self) -> Text {
  :no_wall               => "This cup has no wall. Draw one first."
  :already_shelved(name) => "This cup is already on the shelf, as {name}."
  :full                  => "The shelf is full, with {capacity} cups. Remove one first."
  :no_name               => "The cup needs a name."
  :long_name             => "A name can have up to {longest_name} characters."
  :name_like_my_cup      => "A name can't begin with “My cup”."
  :name_taken(name)      => "There's already a cup called {name}."
  :no_storage            => "This browser couldn't store that. Its storage may be full or turned off."
  :score_not_stored      => "This browser couldn't store a score. Make room, and run that trial again."
  :not_removed(name)     => "This browser wouldn't remove {name}."
}

pub data Shelf { cups: List<Shelved> = [] }

pub fn Shelf.find(self, id: ShelfId) -> read Shelved? { @cups.first_where(cup => cup.id == id) }

pub fn Shelf.ranked(self) -> List<Shelved> {
  claim is_permutation(result, @cups)

  // Most drunk comes first, unscored cups come last, and ties go in the order saved.
  claim every at in 1..result.size {
    (above, below) = (result[at - 1], result[at])
    match (above.score, below.score) {
      (some(a), some(b)) => a.drunk > b.drunk or (a.drunk == b.drunk and above.turn <= below.turn)
      (some(_), none) => true
      (none, some(_)) => false
      (none, none) => above.turn <= below.turn
    }
  }

  @cups.sorted_by(cup => (if cup.score is some(score) { -score.drunk } else { 1 }, cup.turn))
}

// ## Names

fn are_alike(a: Str, b: Str) -> Bool { wording.key(a) == wording.key(b) }

pub fn Shelf.suggested_name(self) -> Text {
  var number = 1
  while @cups.any(cup => are_alike(cup.name, "Cup {number}")) { number += 1 }
  "Cup {number}"
}

spec fn Shelf.allows_name(self, id: ShelfId, name: Str) -> Bool {
  key = wording.key(name)
  wording.visible_text(name) != ""
    and unicode.grapheme_count(wording.visible_text(name)) <= 24
    and not key.starts_with("my cup")
    and (every cup in cups.ready_made { wording.key(cup.title()) != key })
    and every cup in @cups { cup.id == id or wording.key(cup.name) != key }
}

// The name that the cup with this id is to have, when this has been typed.
pub fn Shelf.name_for(self, id: ShelfId, typed: Str) -> Text fails Refusal {
  claim succeeds == @allows_name(id, wording.name_to_store(typed))
  claim if succeeds { result == wording.name_to_store(typed) }

  name = wording.name_to_store(typed)
  if wording.visible_text(name).is_empty() { fail Refusal.no_name }
  if unicode.grapheme_count(wording.visible_text(name)) > longest_name { fail Refusal.long_name }
  if wording.key(name).starts_with("my cup") { fail Refusal.name_like_my_cup }
  for cup in cups.ready_made {
    if are_alike(cup.title(), name) { fail Refusal.name_taken(cup.title()) }
  }

  for cup in @cups {
    if cup.id != id and are_alike(cup.name, name) { fail Refusal.name_taken(cup.name) }
  }

  name
}

// ## Saving

// Why this cup can't be saved, whatever it's called.
pub fn Shelf.refusal_of(self, design: Design) -> Refusal? {
  if not Vessel(design.strokes).has_wall() { return Refusal.no_wall }
  for cup in @cups {
    if cup.design.value == design { return Refusal.already_shelved(cup.name) }
  }

  if @cups.size >= capacity { Refusal.full } else { none }
}

// What goes on the shelf when this cup is saved. `lines` are the logbook's.
pub fn Shelf.admit(self, id: ShelfId, typed: Str, design: Design, lines: [Line]) -> Shelved
    fails Refusal {
  claim succeeds
    == (Vessel(design.strokes).has_wall()
      and (every cup in @cups { cup.design.value != design })
      and @cups.size < 12
      and @allows_name(id, wording.name_to_store(typed)))
  claim if succeeds {
    identical((result.id, result.design.value), (id, design))
      and result.name == wording.name_to_store(typed)
      and every cup in @cups { cup.turn < result.turn }
  }

  // It has a score just if a line is about the same cup, and then it's such a line's.
  claim if succeeds {
    match result.score {
      some(score) => any line in lines {
        line.design.value == design and score == Score.from(line.report)
      }
      none => every line in lines { line.design.value != design }
    }
  }

  if @refusal_of(design) is some(refusal) { fail refusal }
  tried = lines.last_where(line => line.design.value == design)
  Shelved {
    id,
    turn: (@cups.map(cup => cup.turn).max() else 0) + 1,
    name: @name_for(id, typed),
    design: Frozen.of(design),
    score: if tried is some(line) { Score.from(line.report) } else { none },
  }
}
