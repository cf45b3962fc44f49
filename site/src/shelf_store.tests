import page { FakeStorage }
import shading { vec2 }
import ./cups { Cup }
import ./design { Design }
import ./logbook { Report }

with Storage = FakeStorage.new()

type Few = Int where 0 <= it <= 2

// The second differs from the first only in its lip, and the third only in its spout.
fn drawing(which: Few) -> Design {
  var cup = Cup.own.design()
  cup.trace(:wall, [vec2(30.1, 20), vec2(40, 20) / 3])
  if which == 1 { cup.lip = vec2(130, 10) / 7 }
  if which == 2 { cup.spout = vec2(120, 70) / 7 }
  cup
}

fn line_for(which: Few) -> Line {
  report = Report { cup: "My cup 1", drunk: 100 + which, held: 100 - which, floating: 0 }
  Line { subject: :own(1), design: Frozen.of(drawing(which)), report }
}

fn shelved(id: Str, which: Few) -> Shelved {
  Shelved { id, turn: 1, name: "Cup {id}", design: Frozen.of(drawing(which)), score: none }
}

type Deed = look | save(Few) | rename(Few) | finish_trial(Few) | remove(Few)

// What the shelf ought to have under an id.
data Expected { which: Few, name: Text, drunk: Int? = none }

// A tab learns of changes only when it looks, so the others' fall between its reads and its writes.
test "whatever three tabs do at once, a cup stays just as it was saved, until it's removed" (
  deeds: [(Few, Deed); 24],
) {
  var views = List.filled(3, Shelf {}), model = Map<Text, Expected>()
  for step, (tab, deed) in deeds {
    match deed {
      :look => views[tab] = load(views[tab])
      :save(which) => {
        add(shelved("{step}", which))
        model["{step}"] = Expected { which, name: "Cup {step}" }
      }
      :rename(at) => if views[tab].cups.get(at) is some(cup) {
        rename(cup.id, "Name {step}")
        if edit model.get(cup.id) is some(kept) { kept.name = "Name {step}" }
      }
      :finish_trial(which) => {
        give_score(views[tab], line_for(which))
        for cup in views[tab].cups {
          if edit model.get(cup.id) is some(kept) and kept.which == which {
            kept.drunk = 100 + which
          }
        }
      }
      :remove(at) => if views[tab].cups.get(at) is some(cup) {
        remove(cup.id)
        _ = model.swap_remove(cup.id)
      }
    }

    shelf = load()
    expect shelf.cups.size == model.size and load(views[tab]) == shelf
    for id, kept in model {
      cup = shelf.find(id) else panic("a cup has been lost")
      expect cup.design.value == drawing(kept.which)
      expect cup.name == kept.name and cup.score?.drunk == kept.drunk
    }
  }
}

test "a removed cup leaves nothing behind, and a late name or score doesn't bring it back" {
  add(shelved("a", 0))
  seen = load()
  rename("a", "Best")
  give_score(seen, line_for(0))
  remove("a")
  expect Storage.keys(:local).is_empty()

  rename("a", "Late")
  give_score(seen, line_for(0))
  expect load(seen) == Shelf {}
}

test "a cup isn't written over, even by one with the same id" {
  add(shelved("a", 0))
  expect add(shelved("a", 1)) fails :no_storage
  expect load().cups == [shelved("a", 0)]
}

test "a damaged cup doesn't take the others with it, and a score that's not 200 mL isn't shown" {
  add(shelved("a", 0))
  expect Storage.set(:local, "shelf/cup/b", `{"id":"b","turn":`)
  expect Storage.set(:local, score_key("a"), `{"drunk":190,"held":11,"floating":0,"edition":2}`)
  expect load().cups == [shelved("a", 0)] and Storage.keys(:local).has("shelf/cup/b")
}

test "a tab that still has the first edition can't give a score, or spoil a newer one" {
  add(shelved("a", 0))
  expect Storage.set(:local, "shelf/score/a", `{"drunk":190,"held":0,"floating":10}`)
  expect load().cups == [shelved("a", 0)]

  give_score(load(), line_for(0))
  expect Storage.set(:local, "shelf/score/a", `{"drunk":191,"held":0,"floating":9}`)
  expect load().cups[0].score?.drunk == 100

  remove("a")
  expect Storage.keys(:local).is_empty()
}
