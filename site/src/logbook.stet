// The results of trials.
import fields
import ./cups { Cup }
import ./tally { Tally }

// How a cup did, in milliliters. `held` is all that was left on it, in reach of the lip or not.
pub data Report { cup: Text, drunk: Int, held: Int, floating: Int }
pub Report is fields.Fields

pub type Logbook { pub readonly reports: List<Report> = [], own_trials: Int = 0 }
  // The lines can be compared, since each accounts for the same 200 mL.
  claim every report in @reports { report.drunk + report.held + report.floating == 200 }

  // No two lines have the same name, and no line has a number that's yet to be given.
  claim every later, report in @reports {
    @reports[..later].all(earlier => earlier.cup != report.cup)
  }
  claim @own_trials >= 0 and every number: Int {
    number <= @own_trials or @reports.all(report => report.cup != "My cup {number}")
  }

pub fn Logbook.new() -> Logbook { Logbook {} }

// A ready-made cup does the same each time, so it has one line. Each of the person's own has
// another.
pub fn Logbook.record(edit self, cup: Cup, figures: Tally) {
  proved require figures.adds_up() and figures.served == 200

  claim @reports.last() is some(line)
    and (line.drunk, line.floating) == (figures.drunk, figures.floating)
    and line.cup == if cup == :own { "My cup {old @own_trials + 1}" } else { cup.title }
  claim @own_trials == old @own_trials + if cup == :own { 1 } else { 0 }

  // The earlier lines stay as they were, in order, but for a ready-made cup's own earlier line.
  claim @reports[..@reports.size - 1]
    == if cup == :own {
      old @reports
    } else {
      (old @reports).filter(report => report.cup != cup.title)
    }

  if cup == :own { @own_trials += 1 }
  name = if cup == :own { "{cup.title} {@own_trials}" } else { "{cup.title}" }
  @reports.retain(report => report.cup != name)
  @reports.push(Report {
    cup: name,
    drunk: figures.drunk,
    held: figures.held(),
    floating: figures.floating,
  })
}
