// One lift by a trainee: where they put the hook, what they estimated, and how that turned out.
import ./rigging { Rig, Side, is_level }
import ./saved_forms { SavedAttempt }
import ./scoring { Estimate, Reading }
import ./setup { Setup }

const even_percent = 3

// No job is ever lifted with the hook above its headroom.
pub data Attempt { setup: Setup, left_estimate: Estimate, right_estimate: Estimate }
  where not setup.is_too_high()

pub Attempt is StandIn {
  fn stand_in(self) -> SavedAttempt { SavedAttempt.of(self) }
  fn from_stand_in(take saved: SavedAttempt) -> Attempt? { saved.into_attempt() }
}

// A verdict is about the trainee's prediction, and never about the lift. There's no case that
// approves one, and the best that can be earned still says so.
pub table Verdict | label: Str            | advice: Str {
  underestimated  | "Pull underestimated" | "Guessing low is how a sling gets overloaded."
  tilted          | "Load tilted"         | "The hook wasn’t over the balance point."
  too_shallow     | "Slings too shallow"  | "The shallower a sling is, the harder it pulls."
  overestimated   | "Pull overestimated"  | "High is the better way to miss, but get closer."
  wrong_call      | "Wrong sling called"  | "Give the larger estimate to the sling that carries more."
  close_but_low   | "Close, but low"      | "Even a little under is too low, so round up."
  could_be_rigged | "Could be rigged"     | "A pair met the drill’s limits, but that doesn’t approve a real lift."
  well_judged     | "Well judged"         | "Good practice, but it doesn’t approve a real lift."
}

// Whether the trainee picked the sling that carries more.
pub type Call = correct | wrong | too_close_to_call

pub fn Attempt.rig(self) -> Rig { @setup.rig() }

pub fn Attempt.reading(self, side: Side) -> Reading { @reading_on(@rig(), side) }

// A job's rig has to be worked out from its slings, so code that reads both sides does that once.
fn Attempt.reading_on(self, rig: Rig, side: Side) -> Reading {
  estimate = if side == :left { @left_estimate } else { @right_estimate }
  Reading { estimate, pull: rig.pull(side) }
}

// The claims below take a miss from here and not from `reading`, and spell out their own limits, so
// that they don't share a slip with the code.
pub spec fn Attempt.miss(self, side: Side) -> Int {
  match side {
    :left => @left_estimate - @rig().pull(:left)
    :right => @right_estimate - @rig().pull(:right)
  }
}

pub spec fn Attempt.is_far_under(self, side: Side) -> Bool {
  @miss(side) * 100 < @rig().pull(side) * -5
}

spec fn Attempt.is_far_over(self, side: Side) -> Bool { @miss(side) * 100 > @rig().pull(side) * 15 }

spec fn cost(miss: Int) -> Int { max(-3 * miss, miss) }

pub fn Attempt.priority(self) -> Int {
  // So a miss that's under outranks the same miss over.
  claim result == cost(@miss(:left)) + cost(@miss(:right))
  claim never panics

  rig = @rig()
  @reading_on(rig, :left).priority() + @reading_on(rig, :right).priority()
}

// How far right of the balance point the hook was, in centimeters.
pub fn Attempt.hook_miss(self) -> F64 { F64(@rig().hook_x) - @rig().load.balance_point().x }

pub fn Attempt.verdict(self) -> Verdict {
  spec is_under = @is_far_under(:left) or @is_far_under(:right)
  spec is_over = @is_far_over(:left) or @is_far_over(:right)
  spec is_shallow = @setup is :job(_, _) and any side: Side { @rig().sling_angle(side) < 30 }
  spec is_near = is_level(@rig().tilt()) and not is_shallow and not is_under and not is_over
  spec is_low = @miss(:left) < 0 or @miss(:right) < 0
  claim (result == :underestimated) == is_under
  claim (result == :tilted) == (not is_under and not is_level(@rig().tilt()))
  claim (result == :too_shallow) == (not is_under and is_level(@rig().tilt()) and is_shallow)
  claim (result == :overestimated)
    == (not is_under and is_level(@rig().tilt()) and not is_shallow and is_over)
  claim (result == :wrong_call) == (is_near and @call() == :wrong)
  claim (result == :close_but_low) == (is_near and @call() != :wrong and is_low)

  // So neither a wrong call nor an estimate that's even a kilogram low is ever praised.
  claim (result == :well_judged) == (is_near and @call() != :wrong and not is_low)
  claim never panics

  rig = @rig()
  left = @reading_on(rig, :left).accuracy()
  right = @reading_on(rig, :right).accuracy()
  if left == :under or right == :under { return :underestimated }
  if not is_level(rig.tilt()) { return :tilted }
  if @setup is :job(_, _) and rig.has_shallow_sling() { return :too_shallow }
  if left == :over or right == :over { return :overestimated }
  if @call() == :wrong { return :wrong_call }
  if left == :slightly_under or right == :slightly_under { return :close_but_low }
  :well_judged
}

pub fn heavier_side(left: Int, right: Int) -> Side? {
  if left == right { return none }
  if left > right { Side.left } else { Side.right }
}

pub fn Attempt.call(self) -> Call {
  // A call is right just when the larger estimate is on the sling that pulls over 3% more.
  spec is_left_heavier = @rig().pull(:right) * 100 < @rig().pull(:left) * 97
  spec is_right_heavier = @rig().pull(:left) * 100 < @rig().pull(:right) * 97
  claim (result == :too_close_to_call) == (not is_left_heavier and not is_right_heavier)
  claim if is_left_heavier { (result == :correct) == (@left_estimate > @right_estimate) }
  claim if is_right_heavier { (result == :correct) == (@right_estimate > @left_estimate) }
  claim never panics

  rig = @rig()
  (left, right) = (rig.pull(:left), rig.pull(:right))
  if (left - right).abs() * 100 <= max(left, right) * even_percent { return :too_close_to_call }
  predicted = heavier_side(@left_estimate, @right_estimate)
  if predicted == heavier_side(left, right) { :correct } else { :wrong }
}
