// What the marks in the river mean.

table Mark  | meaning: Str {
  you       | "Your stroke"
  partner   | "Your partner's"
  shared    | "Shared by both"
  missed    | "Gap: a missed note"
  unstopped | "Key left ringing"
  wrong     | "Wrong key"
}

pub view Legend() {
  <section aria-labelledby="legend">
    <h2 id="legend">"Reading the currents"</h2>
    <ul>
      for mark in Mark.all {
        <li><span class="dot dot-{mark.name}"></span>{mark.meaning}</li>
      }
    </ul>
    <p class="small-print">
      "The notes flow down to the line, and wait there for you. Under it is what was played, with a tail for as long as each key rang. "
      "In a trial they don't wait, and each of yours says whether it was on time, early or late."
    </p>
  </section>
}
