// The hook and its slings.
import ../rules/geometry { Point }
import ../rules/rigging { Side }

// Puts what's drawn about the origin at a point. The picture's y points down.
pub fn moved_to(point: Point) -> Text {
  "translate({point.x.to_fixed(1)} {(-point.y).to_fixed(1)})"
}

// The slings hang from the origin, which is in the bowl of the hook.
pub view Hook(at: Point) {
  <g class="hook" transform={moved_to(at)}>
    <path class="wire" d="M -9 -60 v -2000 M 9 -60 v -2000"/>
    <circle class="link" r="7"/>
    <path class="horn" d="M 0 -36 v 9 q 0 4 5 7 a 11 11 0 1 1 -15 4"/>
    <path class="block" d="M -19 -58 a 19 19 0 0 1 38 0 v 9 l -11 15 h -16 l -11 -15 z"/>
    <path class="stripes" d="M -14 -43 l 8 -8 M -6 -38 l 13 -13 M 5 -38 l 11 -11"/>
    <circle class="pin" cy="-61" r="5"/>
  </g>
}

pub view Sling(side: Side, hook: Point, eye: Point, is_slack: Bool) {
  live sag = (hook + eye) * 0.5 - Point { y: if is_slack { 30.0 } else { 0.0 } }

  <g class="sling {side.name}" class.slack={is_slack}>
    <path d="M {hook.x} {-hook.y} Q {@sag.x} {-@sag.y} {eye.x} {-eye.y}"/>
    <circle class="shackle" transform={moved_to(eye)} r="5.5"/>
  </g>
}

// A label that stands upright beside the middle of a sling, on its outer side.
pub view SlingTag(side: Side, hook: Point, eye: Point, angle: Int, pull: Str) {
  <g class="tag {side.name}" transform={moved_to(tag_position(side, hook, eye))}>
    <rect x="-49" y="-23" width="98" height="46" rx="7"/>
    <text class="angle" y="-5">"{side.label} · {angle}°"</text>
    <text class="pull" y="15">{pull}</text>
  </g>
}

fn tag_position(side: Side, hook: Point, eye: Point) -> Point {
  along = (eye - hook) / (eye - hook).length()
  outward = Point { x: -along.y, y: along.x } * (if side == :left { -1.0 } else { 1.0 })

  // The tag is wider than it's tall, so it needs more room beside a steep sling.
  (hook + eye) * 0.5 + outward * (8.0 + 49.0 * outward.x.abs() + 23.0 * outward.y.abs())
}

pub view DragHint(at: Point) {
  <g class="hint" transform={moved_to(at)}>
    <path d="M -34 -56 l -10 -9 v -3 q 0 -5 -5 -5 h -146 q -5 0 -5 5 v 24 q 0 5 5 5 h 146 q 5 0 5 -5 v -3 z"/>
    <text x="-122" y="-50.5">"← Drag the hook"</text>
  </g>
}
