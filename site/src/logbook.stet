// The results of trials.
import fields
import ./cups { Cup }
import ./tally { Tally }

// How a cup did, in milliliters. `held` is all that was left on it, in reach of the lip or not.
pub data Report { cup: Text, drunk: Int, held: Int, floating: Int }
pub Report is fields.Fields

pub type Logbook { pub readonly reports: List<Report> = [], own_trials: Int = 0 }
  // The lines can be compared, since each accounts for the same 200 mL.
  claim every report in @reports { report.drunk + report.held + report.floating == 200 }

pub fn Logbook.new() -> Logbook { Logbook {} }

// A ready-made cup does the same each time, so it has one line. Each of the person's own has
// another.
pub fn Logbook.record(edit self, cup: Cup, figures: Tally) {
  proved require figures.adds_up() and figures.served == 200

  claim @reports.last() is some(line)
    and (line.drunk, line.floating) == (figures.drunk, figures.floating)

  if cup == :own { @own_trials += 1 }
  name = if cup == :own { "{cup.title} {@own_trials}" } else { "{cup.title}" }
  @reports.retain(report => report.cup != name)
  @reports.push(Report {
    cup: name,
    drunk: figures.drunk,
    held: figures.held(),
    floating: figures.floating,
  })
}
