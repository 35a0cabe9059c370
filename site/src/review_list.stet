// The loads that need another look. The order is the rule's, so the columns can't be sorted.
import fields
import extra/data_table
import ./discard { may_discard_plan }
import ./outcome { Miss }
import ./picture/skid { Thumbnail }
import ./rules/logbook { Entry }
import ./rules/rigging { least_angle, level_degrees }
import ./rules/scoring { percent_allowed_over, underestimate_factor }
import ./rules/syllabus { review_interval }
import ./session
import ./wording

// The table reads a row's fields by name, so a row has just enough to find its entry.
data Row { position: Int, number: Int }
Row is fields.Fields

action ask_to_try_again(entry: Entry) {
  skip if running

  if await may_discard_plan() { session.try_again(entry) }
}

pub view ReviewList() {
  live entries = session.logbook.review_list()
  live rows =
    List.filled_by(@entries.size, position => Row { position, number: @entries[position].number })
  live columns = [
    data_table.column("lift", "Lift", has_data: false),
    data_table.column("left", "Left sling", has_data: false),
    data_table.column("right", "Right sling", has_data: false),
    data_table.column("tilt", "Tilt", numeric: true, has_data: false),
    data_table.column("priority", "Priority", numeric: true, has_data: false),
    data_table.actions_column("Try again", width: 120),
  ]
  live table = data_table.table(@rows, row => "{row.number}", @columns)

  <section class="report review">
    <header>
      <h2>"Review list"</h2>
      <p>
        "Each kilogram under adds {underestimate_factor} to a lift’s priority, and each one over adds 1. "
        "Every {review_interval}th lift revisits the highest one here. If that’s the one just made, it waits a lift. "
        "A load leaves the list once you hang it "
        "within {level_degrees.to_fixed(0)}° of level, with both estimates from the true pull to {percent_allowed_over}% over, and no wrong call of the heavier sling. "
        "A job also needs both slings at {least_angle}° or more from the horizontal, or a stop if no pair works."
      </p>
    </header>
    if @entries.is_empty() {
      <p class="nothing">"Nothing to review. Any load that you misjudge will wait for you here."</p>
    } else {
      <div class="sheet">
        <data_table.Table table={@table} label="Review list">
          view cell(row, field) {
            if @entries.get(row.position) is some(entry) { <Cell entry={entry} field={field}/> }
          }
        </data_table.Table>
        // A larger page may hold the whole list, and the way to choose a smaller one has to stay.
        if @table.page_count > 1 or @entries.size > data_table.Query {}.page_size {
          <data_table.Footer table={@table}/>
        }
      </div>
    }
  </section>
}

view Cell(entry: Entry, field: Str) {
  live drill = entry.decision.drill()

  match field {
    "lift" => <span class="lift">
      <Thumbnail load={@drill.load()}/>
      <span>
        <strong>"Lift {entry.number}"</strong><small>{entry.decision.verdict().label}</small>
        if @drill is :job(job) {
          <span class="job">"Job, {wording.meters(F64(job.headroom))} headroom"</span>
        }
      </span>
    </span>
    "left" | "right" | "tilt" => match entry.decision {
      :lift(attempt) if field == "tilt" => <span class="tilt">
        {wording.degrees(attempt.rig().tilt())}
      </span>
      :lift(attempt) => <Miss
        reading={attempt.reading(if field == "left" { :left } else { :right })}
      />
      :stop(_) => <span class="muted">"Not lifted"</span>
    }
    "priority" => <strong class="priority">{entry.priority.with_commas()}</strong>
    _ if not session.can_try_again(entry) => <small class="not-yet">
      "Try again after another lift."
    </small>
    else => <button
      class="small"
      aria-label="Try again: lift {entry.number}"
      on.click={ask_to_try_again(entry)}
    >
      "Try again"
    </button>
  }
}
