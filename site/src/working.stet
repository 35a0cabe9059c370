// The sums behind a lift, as a rigger would do them on paper.
import fields
import extra/data_table
import ./rules/load { Load, half_span }
import ./rules/rigging { Rig, Side }
import ./wording { kilograms, meters }

data Row { index: Int, part: Text, weight: Text, lever: Text, moment: Text }
Row is fields.Fields

pub view Working(rig: Rig) {
  live total = rig.load.total()

  <div class="working">
    <h4>"1. Find the balance point"</h4>
    <MomentTable load={rig.load}/>
    <p class="sum">
      "{moment_text(rig.load.moment())} kg·m ÷ {kilograms(@total)} ≈ "
      <strong>{wording.place(rig.load.balance_point().x)}</strong>
    </p>
    <h4>"2. Share out the weight"</h4>
    <PlumbLine rig={rig}/>
    <p class="muted">"Weight × the far pad eye’s distance to the plumb line ÷ span"</p>
    for side in Side.all {
      <p class="sum">
        "{side.label}: {kilograms(@total)} × {meters(rig.lever(side))} ÷ {meters(F64(2 * half_span))} ≈ "
        <strong>{share_text(rig, side)}</strong>
      </p>
    }
    <h4>"3. Allow for the slant"</h4>
    <p class="muted">"Share × sling length ÷ the plumb line’s drop to the pad eyes"</p>
    for side in Side.all {
      <p class="sum">
        "{side.label}: {share_text(rig, side)} × {meters(rig.sling_length(side))} ÷ {meters(rig.plumb_height())} ≈ "
        <strong>{kilograms(rig.pull(side))}</strong>
      </p>
    }
  </div>
}

// Unless the hook is over the balance point, the plumb line runs aslant through the skid. So it
// passes the pad eyes somewhere between the two, and step 2 measures from there.
view PlumbLine(rig: Rig) {
  to_balance = rig.load.balance_point() - rig.hook()

  if to_balance.x.round() == 0.0 { return }

  crossing = rig.plumb_crossing().x
  (across, down, rise) = (meters(to_balance.x), meters(to_balance.y), meters(F64(rig.rise)))
  way = if to_balance.x < 0.0 { "left" } else { "right" }

  <div class="plumb-line">
    <p class="muted">
      "The hook is {wording.place(F64(rig.hook_x))}, {rise} above the pad eyes. "
      "The balance point is {across} {way} of the hook, and {down} below it. "
      "The load tilts until the line between them is plumb, and that line passes the pad eyes at:"
    </p>
    <p>
      "{across} × {rise} ÷ {down} ≈ {meters(crossing - F64(rig.hook_x))} {way} of the hook, which is "
      <strong>{wording.place(crossing)}</strong>
    </p>
    <p class="muted">"Half the span ± that distance from the middle"</p>
    for side in Side.all {
      sign = if rig.lever(side) < F64(half_span) { "−" } else { "+" }
      <p>
        "To the {side.other().name} pad eye: {meters(F64(half_span))} {sign} {meters(crossing)} ≈ "
        <strong>{meters(rig.lever(side))}</strong>
      </p>
    }
  </div>
}

view MomentTable(load: Load) {
  live rows = List.filled_by(load.parts.size, index => row(load, index))
  live columns = [
    data_table.column("part", "Part", sortable: false),
    data_table.column("weight", "kg", sortable: false, numeric: true),
    data_table.column("lever", "× m right", sortable: false, numeric: true),
    data_table.column("moment", "= kg·m", sortable: false, numeric: true),
  ]
  live table = data_table.table(@rows, row => "{row.index}", @columns)

  <data_table.Table table={@table} label="Each part’s turning effect" cards={false}/>
}

fn row(load: Load, index: Int) -> Row {
  part = load.parts[index]
  Row {
    index,
    part: part.kind.label,
    weight: part.kg.with_commas(),
    lever: (F64(part.x) / 100.0).to_fixed(2).replace("-", "−"),
    moment: moment_text(part.moment()),
  }
}

// Kilogram centimeters, written as kilogram meters. Nothing is rounded, so the column adds up.
fn moment_text(moment: Int) -> Text {
  (whole, hundredths) = (moment.abs() / 100, moment.abs() % 100)
  sign = if moment < 0 { "−" } else { "" }
  fraction = if hundredths % 10 == 0 { "{hundredths / 10}" } else { hundredths.zero_pad(2) }
  "{sign}{whole.with_commas()}{if hundredths == 0 { "" } else { ".{fraction}" }}"
}

fn share_text(rig: Rig, side: Side) -> Text { kilograms(rig.share(side).round().to_int_clamped()) }

expect [0, -176_000, 4250, -5].map(moment_text) == ["0", "−1,760", "42.5", "−0.05"]
