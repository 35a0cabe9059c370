// The skid and its labeled parts. The picture's y points down, so heights are negated here.
import ./equipment { Equipment, drawn_height }
import ../rules/geometry { Point }
import ../rules/load { Load, Part, eye_height, floor_height, half_span }
import ../rules/rigging { Side }
import ../rules/weight_unit { WeightUnit }

const rail_height = eye_height - 12
const mark_radius = 22.0
const half_name_width = 45.0

// `mark` is the balance point, once that's shown.
pub view Skid(load: Load, unit: WeightUnit, mark: Point?) {
  <Frame/>
  for i, part in load.parts key i {
    <g class="part" transform="translate({part.x} 0)">
      if part.kind == :frame {
        <FrameLabel part={part} unit={unit}/>
      } else {
        <LabeledPart part={part} unit={unit} mark={mark}/>
      }
    </g>
  }
  if mark is some(at) { <BalanceMark at={at}/> }
}

// A small picture of a load, with no labels.
pub view Thumbnail(load: Load) {
  <svg class="thumbnail" viewBox="-280 -222 560 242" aria-hidden="true">
    <Frame/>
    for i, part in load.parts key i {
      <g transform="translate({part.x} {-floor_height})"><Equipment kind={part.kind}/></g>
    }
  </svg>
}

view Frame() {
  <rect class="shade" x={-half_span} y={-rail_height} width={2 * half_span} height={rail_height}/>
  for side in Side.all {
    <g class={side.name} transform="translate({side.eye_x} {-eye_height})">
      <rect class="beam" x="-7" width="14" height={eye_height}/>
      <circle class="beam eye" r="12"/>
    </g>
  }
  <rect
    class="beam"
    x={-half_span - 7}
    y={-rail_height - 4}
    width={2 * half_span + 14}
    height="12"
  />
  <rect
    class="beam"
    x={-half_span - 10}
    y={-floor_height}
    width={2 * half_span + 20}
    height={floor_height}
    rx="3"
  />
}

view FrameLabel(part: Part, unit: WeightUnit) {
  <g transform="translate(0 {-rail_height - 9})">
    <rect class="plate" x="-68" y="-12" width="136" height="24" rx="4"/>
    <text class="name" x="-39" y="5">{part.kind.label}</text>
    <text class="weight" x="27" y="5.5"><Weight part={part} unit={unit}/></text>
  </g>
}

view LabeledPart(part: Part, unit: WeightUnit, mark: Point?) {
  <g transform="translate(0 {-floor_height})">
    <Equipment kind={part.kind}/>
    <text class="name" y={-height_under_name(part, mark) - 6.0}>{part.kind.label}</text>
  </g>
  <rect class="plate" x="-39" y="-25.5" width="78" height="23" rx="4"/>
  <text class="weight" y="-8.5"><Weight part={part} unit={unit}/></text>
}

// A name stands on its part, or on the balance mark where that would hide it.
fn height_under_name(part: Part, mark: Point?) -> F64 {
  top = F64(drawn_height(part.kind))
  at = mark else return top
  if (at.x - F64(part.x)).abs() > mark_radius + half_name_width { return top }
  max(top, at.y + mark_radius - F64(floor_height))
}

view Weight(part: Part, unit: WeightUnit) {
  {unit.figure(part.kg)}<tspan class="unit {unit.name}">" {unit.symbol}"</tspan>
}

// The quartered circle that marks a center of gravity.
view BalanceMark(at: Point) {
  <g class="balance" transform="translate({at.x} {-at.y})">
    <circle class="halo" r={mark_radius}/>
    <circle r="13"/>
    <path d="M -13 0 h 26 a 13 13 0 0 1 -13 13 v -26 a 13 13 0 0 0 -13 13"/>
  </g>
}
