// The trainee's totals, and how their estimates have gone lately.
import widgets/dialog
import ./rules/attempt { Attempt }
import ./rules/decision { Decision }
import ./rules/rigging { Side }
import ./rules/scoring { Reading, percent_allowed_over }
import ./session
import ./wording

const lifts_charted = 20

// The chart runs from this many percent under to as many over, so one percent of miss is one
// percent of its height.
const chart_range = 50.0

action ask_to_erase() {
  skip if running

  detail = "Your lifts, habits and review list will be gone from this browser."
  if await dialog.confirm(
    "Erase your logbook?",
    detail: detail,
    accept: "Erase",
    is_destructive: true,
  ) {
    session.erase_logbook()
  }
}

pub view TrackRecord() {
  live decisions = session.logbook.decisions
  live calls = session.logbook.calls()

  if not @decisions.is_empty() {
    <section class="report">
      <header>
        <h2>"Your record"</h2>
        <p>
          "It’s kept in this browser only. "
          <button class="link" on.click={ask_to_erase()}>"Erase my logbook"</button>
        </p>
      </header>
      <div class="record">
        <dl class="totals">
          <div><dt>"Heavier sling called"</dt><dd>"{@calls.0} of {@calls.1}"</dd></div>
          <div>
            <dt>"Lifts well judged"</dt>
            <dd>"{session.logbook.count_well_judged()} of {@decisions.size}"</dd>
          </div>
        </dl>
        <MissChart decisions={@decisions}/>
      </div>
    </section>
  }
}

view MissChart(decisions: List<Decision>) {
  // A stop has no estimates to chart.
  live lifts =
    List.filled_by(decisions.size, index => index).filter(index => decisions[index] is :lift(_))

  <figure>
    <figcaption>
      "How far off each estimate was"
      for side in Side.all { <span class="sling-key {side.name}">{side.label}</span> }
      <span class="sling-key close">"Exact to {percent_allowed_over}% over"</span>
    </figcaption>
    <div class="axis" aria-hidden="true">
      <span>"50% over"</span><span>"Exact"</span><span>"50% under"</span>
    </div>
    <div class="plot">
      <div class="band" style.bottom="{chart_range}%" style.height="{percent_allowed_over}%"></div>
      for index in @lifts[max(@lifts.size - lifts_charted, 0)..] {
        if decisions[index] is :lift(attempt) { <LiftColumn number={index + 1} attempt={attempt}/> }
      }
    </div>
  </figure>
}

view LiftColumn(number: Int, attempt: Attempt) {
  live summary = "Lift {number}: "
    + Side.all.map(side => "{side.name} {wording.miss(attempt.reading(side).miss())}").join(", ")

  <div class="column" role="img" tabindex="0" aria-label={@summary} data-tip={@summary}>
    for side in Side.all {
      percent = charted_percent(attempt.reading(side))
      <span
        class={side.name}
        class.low={attempt.reading(side).miss() < 0}
        style.bottom="{chart_range + min(percent, 0.0)}%"
        style.height="{percent.abs()}%"
      ></span>
    }
    <small>"{number}"</small>
  </div>
}

fn charted_percent(reading: Reading) -> F64 {
  (100.0 * F64(reading.miss()) / F64(max(reading.pull, 1))).round().clamp(-chart_range, chart_range)
}
