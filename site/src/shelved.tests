// What the world does with a shelved cup. shelf_page.tests has the shelf itself.
import shading { vec2 }
import ./cups { Cup }
import ./hand { Tool }
import ./logbook { Report }
import ./player {
  blank_world, closed_ring, drag, finish_trial, has_wall_at, reports, run, shelved, tap,
  with_hidden_cup,
}
import ./world { Order, Replacement, World }

test "a shelved cup is served at its own spout, and has one line, which no other cup replaces" {
  set_time_limit(2m)
  (good, namesake) = (shelved("a", "Good", :teardrop), shelved("b", "Good", :waxed))
  var state = World()
  state.obey(:choose(good))
  first = finish_trial(edit state)
  expect first == Report { cup: "Good", drunk: 190, held: 10, floating: 0 }
  expect state.shop.cup == good

  state.obey(:choose(namesake))
  second = finish_trial(edit state)
  state.obey(:choose(good))
  tap(edit state, :squeeze, vec2(120, 70))
  state.obey(:run_trial)
  _ = finish_trial(edit state)
  expect reports(state) == [second, first] and second.floating == 200
}

test "changing a shelved cup asks first, and changes only a copy" {
  good = shelved("a", "Good", :scallop)
  var state = with_hidden_cup()
  state.obey(:choose(good))
  tap(edit state, each(Tool.wall, :loving, :shedding, :eraser, :lip), vec2(120, 10))
  expect state.question == Replacement.copy_of(good)

  state.obey(:replace_cup)
  expect state.shop.cup == :own and state.shop.own == Cup.scallop.design()
  drag(edit state, :eraser, vec2(46, 45), vec2(75, 45))
  expect not has_wall_at(state, 60, 45)
  state.obey(:choose(good))
  expect has_wall_at(state, 60, 45)
}

test "a shelved cup's line and its question follow a rename, and its trial goes on" {
  set_time_limit(2m)
  var state = with_hidden_cup()
  state.obey(:choose(shelved("a", "Good", :teardrop)))
  run(edit state, 450)
  state.rename("a", "Better")
  state.rename("b", "Another")
  state.take_away("b")
  expect finish_trial(edit state) == Report { cup: "Better", drunk: 190, held: 10, floating: 0 }

  tap(edit state, :wall, vec2(120, 10))
  state.rename("a", "Best")
  expect reports(state).map(report => report.cup) == ["Best"]
  expect state.question == Replacement.copy_of(shelved("a", "Best", :teardrop))
}

test "a removed cup gives way to one's own, untouched, in a trial, a squeeze or a question" {
  var state = with_hidden_cup()
  state.obey(:choose(shelved("a", "Good", :teardrop)))
  if each(none, some(Tool.squeeze), some(Tool.wall)) is some(tool) {
    for order in [Order.point(tool, vec2(120, 10)), :press] { state.obey(order) }
  }

  run(edit state, 10)
  state.take_away("a")
  run(edit state, 10)
  for order in [Order.release, :replace_cup] { state.obey(order) }
  expect state.running is none and has_wall_at(state, 60, 70) and not has_wall_at(state, 100, 40)
  var untouched = with_hidden_cup()
  untouched.obey(:choose(:own))
  expect state.shop == untouched.shop
}

type Change = draw | new_cup | undo | redo | bump | other_tab | remove

// Whether the ring that fell short is still in the cabin, perhaps with more drawn on it.
fn World.has_ring(self) -> Bool { has_wall_at(self, 68, 45) }

test "whatever follows a shelved cup's short serving, it's told of only beside that cup or a copy" {
  set_time_limit(5m)
  var start = each(blank_world(), with_hidden_cup())
  start.obey(:choose(:shelved("a", "Ring", Frozen.of(closed_ring(8).shop.own))))
  run(edit start, 15 * 60)
  for first in Change.all {
    for second in Change.all {
      for third in Change.all {
        var state = copy start, has_stayed = true
        for change in [first, second, third] {
          match change {
            :draw => tap(edit state, :wall, vec2(120, 10))
            :new_cup => state.obey(:clear)
            :undo => state.obey(:undo)
            :redo => state.obey(:redo)
            :bump => state.obey(:bump)
            :other_tab => state.adopt(Cup.waxed.design())
            :remove => state.take_away("a")
          }

          if state.question is not none { state.obey(:replace_cup) }
          has_stayed = has_stayed and state.has_ring()
          expect state.shortfall?.milliliters == if has_stayed { some(31) } else { none }
        }
      }
    }
  }
}
