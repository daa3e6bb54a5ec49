// A finished trial's report. It takes the river's place, so a finger that's still playing finds the
// keys where they were, and not a button.
import icons { Icon }
import ./follower { Pace }
import ./report { Fault, Report }
import ./saved
import ./session
import ./speeds { faster_than, pulses_a_minute }
import ./trail { Verdict }

fn reason(fault: Fault, report: Report) -> Text {
  match fault {
    :missed_notes => "You missed {report.count(:missed).with_noun("note", "notes")}."
    :wrong_keys => "You struck {report.wrong_keys.with_noun("wrong key", "wrong keys")}."
    :left_ringing => "You left {report.left_ringing.with_noun("key", "keys")} ringing."
    :too_few_on_time =>
      "Too few were on time: a pass needs {report.needed_on_time()} of {report.notes()}."
  }
}

pub view ReportCard(report: Report, pace: Pace) {
  <section
    class="report"
    class.passed={report.is_pass()}
    aria-labelledby="outcome"
    tabindex="-1"
    autofocus
    on.keydown.escape={session.start_over()}
  >
    <header>
      <h2 id="outcome">
        if report.is_pass() { "Passed" } else { "Not passed" } " at {pulses_a_minute(pace)}"
      </h2>
      <button class="small" on.click={session.start_trial(pace)}>"Another trial"</button>
      if report.is_pass() and faster_than(pace) is some(faster) {
        <button class="primary small" on.click={session.start_trial(faster)}>
          "Try {pulses_a_minute(faster)}"
        </button>
      }
      <button
        class="ghost icon small"
        aria-label="Close the report"
        on.click={session.start_over()}
      >
        <Icon name={icons.x}/>
      </button>
    </header>
    <div class="findings">
      if not report.is_pass() {
        <p class="reasons">{report.faults().map(fault => reason(fault, report)).join(" ")}</p>
      } else if session.looped is not none {
        <p class="unkept">"That was a loop, so the list doesn't keep this pass."</p>
      } else if saved.is_helped {
        <p class="unkept">"Your keys were stopped for you, so the list doesn't keep this pass."</p>
      }
      <Counts report={report}/>
      <dl class="facts">
        <div><dt>"Wrong keys"</dt><dd>"{report.wrong_keys}"</dd></div>
        <div><dt>"Left ringing"</dt><dd>"{report.left_ringing}"</dd></div>
        if report.weakest() is some(line) {
          <div><dt>"Weakest pulse"</dt><dd>"{line.pulse + 1}"</dd></div>
        }
      </dl>
    </div>
  </section>
}

// The table runs the way the grid does, with a column for each of your pulses. Tab stops at it, so
// that the keyboard can scroll it in a small window.
view Counts(report: Report) {
  live weakest = report.weakest()

  <div class="counts" role="region" aria-label="Your notes" tabindex="0">
    <table aria-label="Your notes">
      <thead>
        <tr>
          <th scope="col">"Pulse"</th>
          <th scope="col">"All"</th>
          for line in report.lines key line.pulse { <th scope="col">"{line.pulse + 1}"</th> }
        </tr>
      </thead>
      <tbody>
        for verdict in Verdict.all {
          <tr>
            <td>{verdict.label}</td>
            <td><b>"{report.count(verdict)}"</b></td>
            for line in report.lines key line.pulse {
              count = line.count(verdict)
              <td class.zero={count == 0} class.weakest={@weakest == line}>"{count}"</td>
            }
          </tr>
        }
      </tbody>
    </table>
  </div>
}
