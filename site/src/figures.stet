// Where the picture is above the form, it scrolls away, so its figures are repeated by the fields.
// Pinning the picture itself would leave no room for them above a phone's keyboard.
import ./rules/motion
import ./rules/rigging { Side }
import ./saved_unit
import ./session
import ./wording

pub view Figures() {
  live pose = motion.pose(session.rig, 0.0)

  <div class="figures">
    <ul>
      for i, part in session.rig.load.parts key i {
        <li>"{part.kind.label} " <b>{wording.weight(part.kg, saved_unit.value)}</b></li>
      }
      <li>"Total weight " <b>{wording.weight(session.rig.load.total(), saved_unit.value)}</b></li>
    </ul>
    if session.is_hook_placed {
      <ul>
        for side in Side.all {
          <li class="sling-key {side.name}">"{side.label} " <b>"{@pose.sling_angle(side)}°"</b></li>
        }
        <li>"from the horizontal"</li>
      </ul>
    }
  </div>
}
