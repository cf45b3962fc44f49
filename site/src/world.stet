// All that's going on in the cabin. The page gives it orders, and steps it 60 times a second.
import shading { Vec2 }
import ./cabin { Cabin }
import ./cups { Cup, ShelfId }
import ./design { Design }
import ./drink { Drink }
import ./grid { Side }
import ./hand { Hand, Tool }
import ./logbook { Logbook }
import ./sips { Sip }
import ./tally { milliliter }
import ./trial { Stage, Trial }
import ./vessel { Stroke }
import ./workshop { Workshop }

// Turning by this much from one bump to the next never repeats a direction.
const golden_angle: F32 = 2.39996

pub type Order =
  | choose(Cup)
  | run_trial
  | stop_trial
  | sip
  | bump
  | mop
  | thrust(Side?)
  | undo
  | redo
  | clear
  | keep_cup
  | replace_cup
  | point(Tool, Vec2?)
  | press
  | release

// What would take the place of the person's own cup.
pub type Replacement = copy_of(Cup) | empty_cup

pub data Bump { velocity: Vec2, tick: Int }

// A trial that was called off because its cup took too little, and how much that was.
pub data Shortfall { milliliters: Int, cup: ShortCup }

// The cup that fell short is the person's own, or else another that has this drawing.
pub type ShortCup = own | other(List<Stroke>)

// Their own cup is still theirs, whatever they do to it. A copy of any other begins with that
// one's strokes, whatever has been done to it since.
fn Shortfall.applies_to(self, shown: Design) -> Bool {
  match @cup {
    :own => true
    :other(strokes) => shown.strokes.starts_with(strokes)
  }
}

// Until the person does something, the world tours the ready-made cups, with a trial of each.
// `shortfall` is what the person is being warned of, until another trial or cup takes its place.
// `question` is what the person is being asked about, until they answer or do something else.
pub type World {
  pub readonly room: Cabin,
  pub readonly shop: Workshop,
  pub readonly pointer: Hand = Hand(),
  pub readonly running: Trial? = Trial(),
  pub readonly shortfall: Shortfall? = none,
  pub readonly question: Replacement? = none,
  pub readonly log: Logbook = Logbook(),
  pub readonly is_touring: Bool = true,
  pub readonly last_bump: Bump? = none,
  sipping: Sip? = none,
  bumps: Int = 0,
  ticks: Int = 0,
}
  // A trial never serves too much, and goes no further than serving until it has served it all.
  // Meanwhile nobody can squeeze in more by hand, and no earlier trial's reason shows.
  claim if @running is some(now) {
    not @pointer.is_pressed()
      and @shortfall is none
      and @room.liquid.served <= trial.serving
      and (now.stage == :serving or @room.liquid.served == trial.serving)
  }
  // From start to finish, a trial has just the cup on show in its cabin, and no thrust.
  claim @running is none or @room.holds(@shop.design())
  // A stroke is only ever under way on the person's own cup.
  claim @shop.cup == :own or not (@pointer.is_pressed() and @pointer.tool.changes_the_cup())

pub fn World.new(own: Design = Cup.own.design()) -> World {
  shop = Workshop(:teardrop, own)
  World { room: Cabin(shop.design()), shop }
}

pub fn World.seconds(self) -> F32 { F32(@ticks) / 60 }

pub fn World.is_pouring(self) -> Bool {
  is_serving = @running?.stage == Stage.serving and @room.liquid.served < trial.serving
  is_serving or @pointer.is_using(:squeeze)
}

pub fn World.is_leaning_in(self) -> Bool { @sipping is some(sip) and sip.is_leaning_in() }

pub fn World.is_mouth_full(self) -> Bool { @sipping is some(sip) and sip.is_mouth_full() }

// It's a long time if there has never been one.
pub fn World.seconds_since_bump(self) -> F32 {
  @last_bump.map(bump => F32(@ticks - bump.tick) / 60) else 1000
}

spec fn World.is_at_start_of_trial(self) -> Bool {
  @running == Trial() and @sipping is none and @room.is_fresh(@shop.design())
}

spec fn World.is_just_as(self, before: World) -> Bool {
  identical(self, World { ..before, pointer: @pointer })
}

pub fn World.obey(edit self, order: Order) {
  // No trial survives a change. After any order there's none, or a fresh one, or nothing has
  // changed.
  claim @running is none or @is_at_start_of_trial() or @is_just_as(old self)

  // Pointing doesn't disturb a trial, and every other order calls it off or starts it again.
  claim match order {
    :point(..) | :release => if old @running is none {
      @running is none
    } else {
      @is_just_as(old self)
    }
    :choose(:own) => @running is none
    :choose(cup) => @is_at_start_of_trial() and identical(@shop.cup, cup)
    :run_trial => @is_at_start_of_trial()
    else => @running is none
  }

  claim identical(@log, old @log)

  // A cup that the person has drawn is never changed while it's out of sight, unless they've been
  // asked and say so.
  claim if (old @shop).hides_a_drawn_cup() {
    @shop.keeps_cup_of(old @shop) or (order == :replace_cup and old @question is not none)
  }

  // No order adds to the amount drunk, and only the order to sip starts a sip.
  claim @room.liquid.drunk <= old @room.liquid.drunk
  claim order == :sip or @sipping is none or @sipping == old @sipping

  // No order gives a sip a fresh mouthful. It goes on as it was, or ends along with the whole
  // drink.
  claim match old @sipping {
    some(sip) if order is not :choose(_) | :run_trial => @sipping == sip
    some(_) => @sipping is none and @room.liquid.served == 0
    none => @sipping is none or @sipping == Sip()
  }

  // Drink comes only from the pouch.
  claim never uses Drink.serve except [Cabin.squeeze]

  // A trial that someone has meddled with wouldn't be fair, so it's called off.
  asked = @question
  if order is not :point(..) | :release { (@is_touring, @running, @question) = (false, none, none) }

  // A stroke has to end before its cup is swapped for another.
  if order is :choose(_) | :run_trial | :undo | :redo | :clear | :replace_cup | :press | :release {
    @pointer.release(edit @room, edit @shop)
  }

  match order {
    :choose(cup) => @choose(cup)
    :run_trial => @start_trial()
    :sip => @start_sip()
    :bump => @bump_at_random()
    :mop => @room.mop()
    :thrust(side) => @room.thrust = side
    :undo => @rework((edit shop) => shop.undo())
    :redo => @rework((edit shop) => shop.redo())
    :clear if @shop.hides_a_drawn_cup() => @question = :empty_cup
    :clear => @replace_cup(:empty_cup)
    :replace_cup => if asked is some(replacement) { @replace_cup(replacement) }
    :point(tool, place) => @pointer.move(tool, place)
    :press if @pointer.tool.changes_the_cup() and @shop.hides_a_drawn_cup() =>
      @question = :copy_of(@shop.cup)
    :press => @pointer.press(edit @room, edit @shop)
    :stop_trial | :keep_cup | :release => {}
  }

  if order is :undo | :redo | :clear | :replace_cup { @drop_stale_shortfall() }
}

// Takes the person's own cup as another tab has left it.
pub fn World.adopt(edit self, own: Design) {
  claim identical(@shop.own, own) and identical(@log, old @log) and @sipping == old @sipping

  // That calls off a trial of their own cup, and doesn't disturb any other.
  claim if old @shop.cup == :own {
    @running is none
  } else {
    identical(self, World { ..old self, shop: @shop }) and identical(@shop.cup, old @shop.cup)
  }

  if @shop.cup == :own {
    @obey(:stop_trial)
    @obey(:release)
    @rework((edit shop) => shop.adopt(own))
    @drop_stale_shortfall()
  } else {
    @shop.adopt(own)
  }
}

// A shelved cup has been renamed, in this tab or another.
pub fn World.rename(edit self, id: ShelfId, name: Str) {
  // That disturbs neither a trial nor the drink, and changes no cup.
  claim identical(self, World { ..old self, shop: @shop, question: @question, log: @log })
  claim @shop.keeps_cup_of(old @shop) and identical(@shop.design(), (old @shop).design())

  @shop.cup = @shop.cup.renamed(id, name)
  if @question is :copy_of(cup) { @question = :copy_of(cup.renamed(id, name)) }
  @log.rename(id, name)
}

// A cup has been removed from the shelf, in this tab or another.
pub fn World.take_away(edit self, id: ShelfId) {
  // If it's on show, its trial is called off and the person's own cup is shown. Otherwise nothing
  // is disturbed.
  claim if (old @shop.cup).shelf_id() == id {
    @shop.cup == :own and @running is none and @question is none
  } else {
    identical(self, old self)
  }

  claim @shop.keeps_cup_of(old @shop) and identical(@log, old @log)

  if @shop.cup.shelf_id() == id { @obey(:choose(:own)) }
}

fn World.choose(edit self, cup: Cup) {
  proved require not @pointer.is_pressed()

  (@shop.cup, @running) = (cup, none)

  // The person's own cup is shown to be worked on, so its trial waits until they ask for it.
  if cup == :own { @start_afresh() } else { @start_trial() }
}

fn World.start_trial(edit self) {
  proved require not @pointer.is_pressed()

  @start_afresh()
  @running = Trial()
}

// Leaves just the cup on show in the cabin, with no drink and nothing going on.
fn World.start_afresh(edit self) {
  (@room, @running, @sipping, @shortfall) = (Cabin(@shop.design()), none, none, none)
}

fn World.replace_cup(edit self, replacement: Replacement) {
  own = match replacement {
    :copy_of(cup) => Design { ..cup.design(), spout: @room.spout }
    :empty_cup => Cup.own.design()
  }

  @rework((edit shop) => shop.replace_own(own))
}

fn World.rework(edit self, change: fn(edit Workshop)) {
  change(edit @shop)
  @room.rebuild(@shop.design())
}

// The warning goes for good when a different cup takes the place of the one that fell short.
fn World.drop_stale_shortfall(edit self) {
  if @shortfall is some(short) and not short.applies_to(@shop.design()) { @shortfall = none }
}

fn World.bump_at_random(edit self) {
  @bumps += 1
  @bump(shading.direction(F32(@bumps) * golden_angle) * trial.bump_speed)
}

fn World.bump(edit self, velocity: Vec2) {
  @room.bump(velocity)
  @last_bump = Bump { velocity, tick: @ticks }
}

pub fn World.tick(edit self) {
  // A trial gets nearer to its end, or else ends with a line in the logbook or a reason.
  claim if old @running is some(before) {
    (@running is some(after)
        and after.time_left() < before.time_left()
        and after.percent_done() >= before.percent_done())
      or Logbook.record called
      or (@shortfall is some(short) and short.milliliters < 200 and identical(@log, old @log))
  }

  // The logbook changes only when a trial finishes, and loses no line but that cup's earlier one.
  claim identical(@log, old @log) or (old @running is some(last) and last.stage == :resting)
  claim every line in old @log.lines {
    line.belongs_to(old @shop.cup) or any kept in @log.lines { identical(kept, line) }
  }

  // A new line keeps the cup that was tried, so its score can go to no other.
  claim identical(@log, old @log)
    or (@log.lines.last() is some(line) and identical(line.design.value, (old @shop).design()))

  // The person's own cup doesn't change by itself while it's out of sight.
  claim if old @shop.cup != :own { @shop.keeps_cup_of(old @shop) }

  // A trial that has been called off stays off.
  claim if old @running is none { @running is none }

  // The amount drunk rises only while the astronaut is drinking, and only by `Cabin.sip`.
  claim if @room.liquid.drunk > old @room.liquid.drunk {
    old @sipping is some(sip) and sips.drinking_from <= sip.age < sips.drinking_to
  }

  // A sip counts all that's drunk, and lasts its whole time, unless the tour goes on to another
  // cup.
  claim if old @sipping is some(sip) {
    swallowed = @room.liquid.drunk - old @room.liquid.drunk
    match @sipping {
      some(later) => later.age == sip.age + 1 and later.taken == sip.taken + swallowed
      none => swallowed <= 0 and (sip.age + 1 >= 100 or @running == Trial())
    }
  }

  // Nothing holds a sip back but the room that's left of its 30 mL.
  claim before Cabin.sip(_, limit) {
    old @sipping is some(sip) and limit == 30 * milliliter - sip.taken
  }

  claim @room.liquid.drunk <= old @room.liquid.drunk or Cabin.sip called
  claim never uses Drink.sip except [Cabin.sip]

  // Drink comes only from the pouch.
  claim never uses Drink.serve except [Cabin.squeeze]

  // She doesn't start a sip by herself, except in a trial.
  claim if old @sipping is none and old @running is none { @sipping is none }

  @ticks += 1
  @pointer.tick(edit @room, edit @shop)
  @continue_trial()
  prove @room.liquid.drunk <= old @room.liquid.drunk
  @continue_sip()
  @room.tick()
}

fn World.continue_trial(edit self) {
  now = @running else return
  match now.deed() {
    some(:squeeze) => @room.squeeze(trial.serving)
    some(:start_sip) => @start_sip()
    some(:bump(velocity)) => @bump(velocity)
    none => {}
  }

  match now.next(@room.liquid.served) {
    :going(later) => @running = later
    :finished => @end_trial()
    :fell_short => @give_up_trial()
  }
}

// A serving that's just a drop short would otherwise round up to "only 200 mL of the 200".
fn World.give_up_trial(edit self) {
  @running = none
  @shortfall = Shortfall {
    milliliters: min(@room.tally().in_milliliters().served, 199),
    cup: if @shop.cup == :own { :own } else { :other(@shop.design().strokes) },
  }
}

fn World.end_trial(edit self) {
  proved require @running is some(now) and now.stage != :serving

  @running = none
  @log.record(@shop.cup, @shop.design(), @room.tally().in_milliliters())

  if @is_touring and cups.ready_made.find(@shop.cup) is some(at) {
    @choose(cups.ready_made[(at + 1) % cups.ready_made.size])
  }
}

// A sip that's under way just goes on.
fn World.start_sip(edit self) { @sipping = @sipping else Sip() }

fn World.continue_sip(edit self) {
  sip = @sipping else return
  before = @room.liquid.drunk
  if sip.is_drinking() { @room.sip(sip.room_left()) }
  @sipping = sip.next(@room.liquid.drunk - before)
}
