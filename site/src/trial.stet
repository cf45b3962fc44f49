// The standard trial, which is the same for every cup: a serving, some sips, a bump, and more sips.
import shading { Vec2, vec2 }
import ./sips
import ./tally { milliliter }

// Raise this with any change that can alter a trial's figures, so that the shelf stops showing the
// scores from before it. In the first edition a sip had no limit.
pub const edition = 2

pub const serving = 200 * milliliter

// Serving runs past its usual time until it's all in, but for no longer than this in all.
const most_serving_ticks = 15 * 60

// A bump throws the drink at this many cells a second.
pub const bump_speed: F32 = 58

pub table Stage | ticks: Int     | caption: Str {
  serving       | 200            | "Squeezing in 200 mL"
  settling      | 220            | "Letting it find its shape"
  first_sips    | 2 * sips.ticks | "Two sips"
  bumped        | 300            | "A bump!"
  last_sips     | 7 * sips.ticks | "Seven more sips"
  resting       | 60             | "Measuring what's left"
}

pub type Deed = squeeze | start_sip | bump(Vec2)

// `ticks` counts from the start of the stage.
pub type Trial { pub readonly stage: Stage = :serving, ticks: Int = 0 }
  claim 0 <= @ticks < longest(@stage)

spec fn longest(stage: Stage) -> Int {
  if stage == :serving { most_serving_ticks } else { stage.ticks }
}

// The most ticks that the trial can still take.
pub spec fn Trial.time_left(self) -> Int { Stage.all[Int(@stage)..].sum(longest) - @ticks }

pub fn Trial.new() -> Trial { Trial {} }

// What the trial calls for at this tick.
pub fn Trial.deed(self) -> Deed? {
  match @stage {
    :serving => Deed.squeeze
    :first_sips | :last_sips if @ticks % sips.ticks == 0 => Deed.start_sip
    :bumped if @ticks == 30 => Deed.bump(vec2(-0.6, -0.8) * bump_speed)
    else => none
  }
}

pub type Outcome = going(Trial) | finished | fell_short

// What has become of the trial a tick later, when this much has been served.
pub fn Trial.next(self, served: Int) -> Outcome {
  // No trial goes on forever, and its progress bar never goes backward.
  claim if result is :going(later) {
    0 < later.time_left() < @time_left() <= 40 * 60 and later.percent_done() >= @percent_done()
  }

  // It finishes only in its last stage, and falls short only after 15 seconds of squeezing.
  claim if result is :finished { @stage == :resting }
  claim if result is :fell_short { served < serving and @ticks + 1 == 15 * 60 }

  is_short = @stage == :serving and served < serving
  length = if is_short { most_serving_ticks } else { @stage.ticks }
  if @ticks + 1 < length { return :going(Trial { stage: @stage, ticks: @ticks + 1 }) }
  if is_short { return :fell_short }
  stage = Stage.all.get(Int(@stage) + 1) else return :finished
  :going(Trial { stage })
}

// It stands still while serving runs past its usual time.
pub fn Trial.percent_done(self) -> Int {
  done = Stage.all[..Int(@stage)].sum(stage => stage.ticks) + min(@ticks, @stage.ticks)
  100 * done / Stage.all.sum(stage => stage.ticks)
}
