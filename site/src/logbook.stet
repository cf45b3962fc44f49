// The results of trials.
import ./cups { Cup, ShelfId }
import ./design { Design }
import ./tally { Tally }

// How a cup did, in milliliters. `held` is all that was left on it, in reach of the lip or not.
pub data Report { cup: Text, drunk: Int, held: Int, floating: Int }

// What a line is about. Each trial of the person's own cup is a subject of its own.
pub type Subject = ready_made(title: Text) | own(number: Int) | shelved(id: ShelfId)

// `design` is the cup as it was tried.
pub data Line { subject: Subject, design: Frozen<Design>, report: Report }

// `trials` counts all that have been entered, and the latest one's line is the last.
pub type Logbook {
  pub readonly lines: List<Line> = [],
  pub readonly trials: Int = 0,
  own_trials: Int = 0,
}
  // The lines can be compared, since each accounts for the same 200 mL.
  claim every line in @lines {
    line.report.drunk + line.report.held + line.report.floating == 200
  }

  // No two lines have the same subject, and no line has a number that's yet to be given.
  claim every later, line in @lines {
    @lines[..later].all(earlier => earlier.subject != line.subject)
  }
  claim @own_trials >= 0 and every line in @lines {
    match line.subject {
      :ready_made(title) => line.report.cup == title
      :own(number) => line.report.cup == "My cup {number}" and number <= @own_trials
      :shelved(_) => true
    }
  }

pub fn Logbook.new() -> Logbook { Logbook {} }

// Whether another trial of this cup takes the line's place.
pub spec fn Line.belongs_to(self, cup: Cup) -> Bool {
  match cup {
    :own => false
    :shelved(id, _, _) => @subject == :shelved(id)
    else => @subject == :ready_made(cup.title())
  }
}

// A ready-made or shelved cup does the same each time, so it has one line. Each of the person's own
// has another.
pub fn Logbook.record(edit self, cup: Cup, design: Design, figures: Tally) {
  proved require figures.adds_up() and figures.served == 200

  claim @lines.last() is some(line)
    and identical(line.design.value, design)
    and (line.report.drunk, line.report.floating) == (figures.drunk, figures.floating)
    and line.report.cup == if cup == :own { "My cup {old @own_trials + 1}" } else { cup.title() }
  claim @trials == old @trials + 1
  claim @own_trials == old @own_trials + if cup == :own { 1 } else { 0 }

  // The earlier lines stay as they were, in order, but for that very cup's earlier line.
  claim identical(@lines[..@lines.size - 1], (old @lines).filter(line => not line.belongs_to(cup)))

  @trials += 1
  if cup == :own { @own_trials += 1 }
  subject: Subject = match cup {
    :own => :own(@own_trials)
    :shelved(id, _, _) => :shelved(id)
    else => :ready_made(cup.title())
  }

  name = if cup == :own { "{cup.title()} {@own_trials}" } else { cup.title() }
  report = Report {
    cup: name,
    drunk: figures.drunk,
    held: figures.held(),
    floating: figures.floating,
  }

  @lines.retain(line => line.subject != subject)
  @lines.push(Line { subject, design: Frozen.of(design), report })
}

// A shelved cup's line follows its name.
pub fn Logbook.rename(edit self, id: ShelfId, name: Str) {
  claim (@trials, @own_trials, @lines.size) == (old @trials, old @own_trials, old @lines.size)
  claim every at, was in old @lines {
    cup = if was.subject == :shelved(id) { name } else { was.report.cup }
    identical(@lines[at], Line { ..was, report: Report { ..was.report, cup } })
  }

  at = @lines.find_where(line => line.subject == :shelved(id)) else return
  @lines[at].report.cup = name
}
