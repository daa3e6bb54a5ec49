// A finished trial's report. It takes the river's place, so a finger that's still playing finds the
// keys where they were, and not a button.
import fields
import icons { Icon }
import extra/data_table
import ./follower { Pace }
import ./report { Fault, Report }
import ./saved
import ./session
import ./speeds { faster_than, pulses_a_minute }
import ./trail { Verdict }

// The table runs the way the grid does, with a column for each of your pulses.
data Row { verdict: Verdict }

Row is fields.Fields

fn reason(fault: Fault, report: Report) -> Text {
  match fault {
    :missed_notes => "You missed {report.count(:missed).with_noun("note", "notes")}."
    :wrong_keys => "You struck {report.wrong_keys.with_noun("wrong key", "wrong keys")}."
    :left_ringing => "You left {report.left_ringing.with_noun("key", "keys")} ringing."
    :too_few_on_time =>
      "Too few were on time: a pass needs {report.needed_on_time()} of {report.notes()}."
  }
}

pub view ReportCard(report: Report, pace: Pace) {
  <section
    class="report"
    class.passed={report.is_pass()}
    aria-labelledby="outcome"
    tabindex="-1"
    autofocus
    on.keydown.escape={session.start_over()}
  >
    <header>
      <h2 id="outcome">
        if report.is_pass() { "Passed" } else { "Not passed" } " at {pulses_a_minute(pace)}"
      </h2>
      <button class="small" on.click={session.start_trial(pace)}>"Another trial"</button>
      if report.is_pass() and faster_than(pace) is some(faster) {
        <button class="primary small" on.click={session.start_trial(faster)}>
          "Try {pulses_a_minute(faster)}"
        </button>
      }
      <button
        class="ghost icon small"
        aria-label="Close the report"
        on.click={session.start_over()}
      >
        <Icon name={icons.x}/>
      </button>
    </header>
    <div class="findings">
      if not report.is_pass() {
        <p class="reasons">{report.faults().map(fault => reason(fault, report)).join(" ")}</p>
      } else if session.looped is not none {
        <p class="unkept">"That was a loop, so the list doesn't keep this pass."</p>
      } else if saved.is_helped {
        <p class="unkept">"Your keys were stopped for you, so the list doesn't keep this pass."</p>
      }
      <Counts report={report}/>
      <dl class="facts">
        <div><dt>"Wrong keys"</dt><dd>"{report.wrong_keys}"</dd></div>
        <div><dt>"Left ringing"</dt><dd>"{report.left_ringing}"</dd></div>
        if report.weakest() is some(line) {
          <div><dt>"Weakest pulse"</dt><dd>"{line.pulse + 1}"</dd></div>
        }
      </dl>
    </div>
  </section>
}

view Counts(report: Report) {
  live columns = [
    data_table.column("verdict", "Pulse", sortable: false),
    count_column("all", "All"),
  ] + report.lines.map(line => count_column("{line.pulse}", "{line.pulse + 1}"))
  live table =
    data_table.table(Verdict.all.map(verdict => Row { verdict }), row => row.verdict.name, @columns)

  <data_table.Table table={@table} label="Your notes" cards={false}>
    view cell(row, field) {
      if field == "verdict" {
        {row.verdict.label}
      } else if report.lines.first_where(line => "{line.pulse}" == field) is some(line) {
        count = line.count(row.verdict)
        <span class.zero={count == 0} class.weakest={report.weakest() == line}>"{count}"</span>
      } else {
        <b>"{report.count(row.verdict)}"</b>
      }
    }
  </data_table.Table>
}

fn count_column(field: Str, label: Str) -> data_table.Column {
  data_table.column(field, label, sortable: false, numeric: true, has_data: false)
}
