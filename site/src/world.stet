// All that's going on in the cabin. The page sends it input, and steps it 60 times a second.
import ./cabin { Cabin }
import ./cups { Cup }
import ./tally { Tally }
import ./trial { Deed, Trial }

// The astronaut leans in before each sip, and drinks during these ticks of it.
const drinking_from = 20
const drinking_to = 75

// How a cup did in a trial, in milliliters.
pub data Report { key cup: Text, figures: Tally }

// `sip_age` is how many ticks ago the sip that's under way began.
pub type World {
  pub readonly room: Cabin,
  pub readonly cup: Cup,
  pub readonly running: Trial? = none,
  pub readonly reports: List<Report> = [],
  sip_age: Int? = none,
  ticks: Int = 0,
}

pub fn World.new(cup: Cup = :teardrop) -> World {
  World { room: Cabin(cup.design()), cup, running: Trial() }
}

pub fn World.seconds(self) -> F32 { F32(@ticks) / 60 }

pub fn World.tick(edit self) {
  @ticks += 1
  @continue_trial()
  @continue_sip()
  @room.tick()
}

fn World.continue_trial(edit self) {
  now = @running else return
  match now.deed() {
    some(:squeeze) => @room.squeeze(trial.serving)
    some(:start_sip) => @sip_age = 0
    some(:bump(velocity)) => @room.bump(velocity)
    none => {}
  }

  @running = now.next()
  if @running is none {
    @reports.push(Report { cup: @cup.title, figures: @room.tally().in_milliliters() })
  }
}

fn World.continue_sip(edit self) {
  age = @sip_age else return
  if drinking_from <= age < drinking_to { @room.sip() }
  @sip_age = if age + 1 < trial.sip_ticks { age + 1 } else { none }
}
