// Free play. The tests of trials, sips and the rest are in files of their own.
import shading { vec2 }
import ./player { blank_world, drag, figures, run, shelved, tap }
import ./samples { anywhere }
import ./vessel { Vessel }

test "a blob can be blown across the cabin to the lip, and drunk there" {
  var state = blank_world()
  drag(edit state, :squeeze, vec2(60, 45), vec2(60, 45), ticks: 40)
  run(edit state, 60)
  expect figures(state).at_lip == 0

  drag(edit state, :blow, vec2(45, 45), vec2(80, 45), ticks: 40)
  for _ in 0..300 {
    state.obey(:sip)
    state.tick()
  }

  expect figures(state).drunk > 10
}

// Which of the ready-made cups, one's own and a shelved one.
type Pick = Int where 0 <= it <= 8

fn picked(pick: Pick) -> Cup {
  (cups.ready_made + [Cup.own, shelved("a", "Good", :mug)])[pick]
}

type Use =
  | give(Plain)
  | take_up(Pick)
  | point(Tool, u8, u8)
  | tap(Tool, u8, u8)
  | adopt(Pick)
  | rename
  | take_away

type Plain = press | release | undo | redo | clear | keep | replace | run_trial | mop

table order_of(plain: Plain) -> Order {
  :press     => :press
  :release   => :release
  :undo      => :undo
  :redo      => :redo
  :clear     => :clear
  :keep      => :keep_cup
  :replace   => :replace_cup
  :run_trial => :run_trial
  :mop       => :mop
}

test "whatever is done, the cup in the cabin is the one that a trial would try" (uses: [Use; 8]) {
  var state = World()
  for use in uses {
    match use {
      :give(plain) => state.obey(order_of(plain))
      :take_up(pick) => state.obey(:choose(picked(pick)))
      :adopt(pick) => state.adopt(picked(pick).design())
      :rename => state.rename("a", "Best")
      :take_away => state.take_away("a")
      :point(tool, x, y) => state.obey(:point(tool, anywhere(x, y)))
      :tap(tool, x, y) => tap(edit state, tool, anywhere(x, y))
    }

    state.tick()
    cup = state.shop.design()
    expect state.room.walls == Vessel(cup.strokes) and state.room.lip == cup.lip
    expect state.shop.cup != :own or state.room.spout == cup.spout
  }
}
