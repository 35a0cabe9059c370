// The picture of the lift. Its units are centimeters, and the deck is at y = 0.
import ./picture/scenery { Deck, Ruler, Seascape }
import ./picture/skid { Skid }
import ./rules/load { Load }
import ./wording

const width = 600
const sky_height = 590
const deck_depth = 62

pub view Stage(load: Load) {
  <div class="stage">
    <svg
      id="picture"
      viewBox="{-width / 2} {-sky_height} {width} {sky_height + deck_depth}"
      role="img"
      aria-label="A skid with pad eyes 4.8 m apart. {wording.describe(load)}"
    >
      <Seascape/>
      <Deck/>
      <Ruler/>
      <Skid load={load}/>
      <text class="stencil" y="54">"TRAINING DRILL · NOT A LIFT PLAN"</text>
    </svg>
    <dl class="gross">
      <dt>"Total weight"</dt>
      <dd>{wording.kilograms(load.total())}</dd>
    </dl>
  </div>
}
