// The panel beside the picture: where the drink is, ways to test the cup, and how past cups did.
import fields
import icons { Icon }
import extra/data_table
import ../grid { Side }
import ../logbook { Line, Report }
import ../sips
import ./session
import ./shelving

pub view Figures() {
  live figures = session.status.figures

  <section class="figures">
    <h2>"Served" <span class="served">"{@figures.served} mL"</span></h2>
    <div class="bar" aria-hidden="true">
      <span class="drunk" style.flex-grow="{@figures.drunk}"></span>
      <span class="at-lip" style.flex-grow="{@figures.at_lip}"></span>
      <span class="stranded" style.flex-grow="{@figures.stranded}"></span>
      <span class="floating" style.flex-grow="{@figures.floating}"></span>
    </div>
    <dl>
      <div class="drunk"><dt>"Drunk"</dt><dd>"{@figures.drunk} mL"</dd></div>
      <div class="at-lip"><dt>"Held at the lip"</dt><dd>"{@figures.at_lip} mL"</dd></div>
      <div class="stranded"><dt>"Held, but stranded"</dt><dd>"{@figures.stranded} mL"</dd></div>
      <div class="floating"><dt>"Floating"</dt><dd>"{@figures.floating} mL"</dd></div>
    </dl>
  </section>
}

pub view Tests() {
  <section class="tests">
    <h2>"Test it"</h2>
    <TrialButton/>
    <div class="deeds">
      <button
        data-tip="Drink up to {sips.most_milliliters} mL at the lip"
        data-tip-keys="S"
        on.click={session.send(:sip)}
      >
        <Icon name={icons.cup_soda}/>"Sip"
      </button>
      <button data-tip="Knock the cabin" data-tip-keys="B" on.click={session.send(:bump)}>
        <Icon name={icons.vibrate}/>"Bump"
      </button>
      <button data-tip="Take the drink away" data-tip-keys="M" on.click={session.send(:mop)}>
        <Icon name={icons.sparkles}/>"Mop"
      </button>
    </div>
    <ThrustPicker/>
  </section>
}

view TrialButton() {
  live stage = session.status.stage
  live shortfall = session.status.shortfall

  <button
    class="primary"
    on.click={session.send(if @stage is none { :run_trial } else { :stop_trial })}
  >
    if @stage is none {
      <Icon name={icons.play}/>"Run a trial"
    } else {
      <Icon name={icons.square}/>"Stop the trial"
    }
  </button>
  <progress aria-label="Trial" max="100" value="{session.status.percent_done}"></progress>
  <p class={if @shortfall is none { "muted" } else { "warning" }} role="status">
    if @shortfall is some(taken) {
      "The cup took only {taken} mL of the 200. Make it roomier, or squeeze somewhere else."
    } else {
      {
        @stage.map(now => now.caption)
          else "A trial is 200 mL, nine sips of up to {sips.most_milliliters} mL and a bump."
      }
    }
  </p>
}

fn arrow(side: Side) -> icons.Drawing {
  match side {
    :left => icons.arrow_left
    :up => icons.arrow_up
    :down => icons.arrow_down
    :right => icons.arrow_right
  }
}

view ThrustPicker() {
  <div class="thrust">
    <span>"Thrust"</span>
    <div class="segmented" role="group" aria-label="Thrust">
      <button aria-pressed={session.status.thrust is none} on.click={session.send(:thrust(none))}>
        "Off"
      </button>
      for side in Side.all {
        <button
          aria-label="Make the drink fall {side.name}"
          data-tip="Make the drink fall {side.name}"
          aria-pressed={session.status.thrust == side}
          on.click={session.send(:thrust(side))}
        >
          <Icon name={arrow(side)}/>
        </button>
      }
    </div>
  </div>
}

// Two lines may have the same name, so the table tells them apart by `id`.
data LogRow { id: Text, cup: Text, drunk: Int, held: Int, floating: Int }
LogRow is fields.Fields

fn id_of(line: Line) -> Text {
  match line.subject {
    :ready_made(title) => "ready-made {title}"
    :own(number) => "own {number}"
    :shelved(id) => "shelved {id}"
  }
}

fn row_for(line: Line) -> LogRow {
  Report { cup, drunk, held, floating } = line.report
  LogRow { id: id_of(line), cup, drunk, held, floating }
}

pub view Log() {
  live rows = session.status.log.lines.map(row_for)
  live columns = [
    data_table.column("cup", "Cup", width: 96),
    data_table.column("drunk", "Drunk", width: 66, numeric: true),
    data_table.column("held", "Held", width: 54, numeric: true),
    data_table.column("floating", "Floating", width: 72, numeric: true),
  ]
  live table =
    data_table.table(@rows, row => row.id, @columns, default_sort: "-drunk", is_paged: false)

  <section class="log">
    <h2>"Logbook"</h2>
    if @rows.is_empty() {
      <p class="muted">
        "Each finished trial is entered here. Can a cup of yours beat the teardrop?"
      </p>
    } else {
      <data_table.Table table={@table} label="Trials, in milliliters" cards={false}>
        view cell(row, field) {
          if field == "cup" { <LogName row={row}/> } else { "{@table.cell_text(row, field)}" }
        }
      </data_table.Table>
    }
  </section>
}

view LogName(row: LogRow) {
  <div class="tried">
    <span class="name">{row.cup}</span>
    if session.status.log.lines.first_where(line => id_of(line) == row.id) is some(line)
        and line.subject is :own(_) {
      <button
        class="ghost icon small"
        aria-label="Save to shelf: {row.cup}"
        data-tip="Save to shelf"
        on.click={shelving.ask_to_save(line.design.value)}
      >
        <Icon name={icons.bookmark_plus}/>
      </button>
    }
  </div>
}
