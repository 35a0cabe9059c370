// How a lift turned out, beside what the trainee predicted.
import icons { Icon }
import ./coaching
import ./rules/attempt { Attempt, heavier_side }
import ./rules/habits
import ./rules/rigging { Side, is_level, least_angle }
import ./rules/scoring { Reading, percent_allowed_over }
import ./wording { kilograms }

pub view Outcome(attempt: Attempt) {
  <div class="outcome">
    <ul class="findings">
      <Finding is_good={is_level(attempt.rig().tilt())} text={hook_finding(attempt)}/>
      <Finding is_good={attempt.call() != :wrong} text={call_finding(attempt)}/>
    </ul>
    for side in Side.all {
      if attempt.rig().is_shallow(side) {
        <p class="re-rig">
          "A crew would re-rig the {side.name} sling. At {attempt.rig().sling_angle(side)}° from the horizontal, it’s under {least_angle}°."
        </p>
      }
    }
    for side in Side.all {
      <SlingResult side={side} reading={attempt.reading(side)} scale={bar_scale(attempt)}/>
    }
    <small class="muted">
      "Green marks the range to aim for, from the true pull to {percent_allowed_over}% over."
    </small>
    for habit in habits.signs(attempt) {
      <p class="tip"><Icon name={icons.lightbulb}/><span>{coaching.tip(attempt, habit)}</span></p>
    }
  </div>
}

view Finding(is_good: Bool, text: Str) {
  <li class.good={is_good}>
    if is_good { <Icon name={icons.check}/> } else { <Icon name={icons.x}/> }
    <span>{text}</span>
  </li>
}

fn hook_finding(attempt: Attempt) -> Text {
  miss = attempt.hook_miss()
  if miss.round() == 0.0 { return "Your hook was right over the balance point." }

  (hook_side, low_side) = if miss > 0.0 { ("right", "left") } else { ("left", "right") }
  "Your hook was {wording.meters(miss)} {hook_side} of the balance point, "
    + "so the {low_side} end hung {wording.degrees(attempt.rig().tilt())} low."
}

fn call_finding(attempt: Attempt) -> Text {
  side = heavier_side(attempt.rig().pull(:left), attempt.rig().pull(:right)) else Side.left
  match attempt.call() {
    :correct => "The {side.name} sling carried more, as you called it."
    :wrong => "The {side.name} sling carried more, which wasn’t your call."
    :too_close_to_call => "The slings carried nearly the same."
  }
}

// Both bars have one scale, with room for the larger pull and for any sensible estimate.
fn bar_scale(attempt: Attempt) -> Int {
  max(attempt.rig().pull(:left), attempt.rig().pull(:right)) * 14 / 10 + 1
}

view SlingResult(side: Side, reading: Reading, scale: Int) {
  fn percent(kg: Int) -> F64 { min(100.0 * F64(kg) / F64(scale), 100.0).round_to(1) }

  live close_width = reading.pull * percent_allowed_over / 100

  <section class="result {side.name}">
    <h4 class="sling-key">"{side.label} sling"</h4>
    <Miss reading={reading}/>
    <div class="bar" aria-hidden="true">
      <span
        class="band"
        style.left="{percent(reading.pull)}%"
        style.width="{percent(@close_width)}%"
      ></span>
      <span class="fill" style.width="{percent(reading.pull)}%"></span>
      <span class="marker" style.left="{percent(reading.estimate)}%"></span>
    </div>
    <p>"True pull " <strong>{kilograms(reading.pull)}</strong></p>
    <p>"▲ You said " <strong>{kilograms(reading.estimate)}</strong></p>
  </section>
}

pub view Miss(reading: Reading) {
  live accuracy = reading.accuracy()

  <span
    class="badge miss"
    class.danger={@accuracy == :under}
    class.warning={@accuracy is :slightly_under | :over}
    class.success={@accuracy == :close}
  >
    {wording.miss(reading.miss())}
  </span>
}
