// Builds loads that tempt a given habit. It assembles many at random, and keeps the one that fits
// best.
import random { Rng }
import ./drill { OrdinaryLoad }
import ./habits { Habit, Percent }
import ./job { Job, headrooms }
import ./load { Kind, Load, Part, half_span }

const candidates = 120
const share_of_jobs_to_stop = 0.25
const floor_width = 2 * (half_span - 10)

// A part takes up at least the width of its label, and has a gap beside it.
const label_width = 80
const gap = 6

table weight_range(kind: Kind) -> (Int, Int) {
  :frame       => (400, 700)
  :empty_tank  => (150, 350)
  :full_tank   => (700, 1400)
  :motor       => (600, 1500)
  :pump        => (400, 800)
  :pipes       => (100, 250)
  :cabinet     => (100, 300)
  :gearbox     => (500, 1000)
  :valve_block => (450, 800)
  :ballast     => (600, 1100)
}

// The stronger the trainee's lean, the further the habit would lead them astray on this load.
pub fn build(habit: Habit, lean: Percent, edit rng: Rng) -> OrdinaryLoad {
  match habit {
    :visual_middle => {
      offset = F64(rng.between(45, 65) + lean * 30 / 100)
      load = best_load(edit rng, false, it => (it.balance_point().x.abs() - offset).abs())
      OrdinaryLoad { load, rise: 10 * rng.between(22, 29) }
    }
    :small_parts => {
      shift = F64(rng.between(40, 55) + lean * 20 / 100)
      load = best_load(edit rng, true, it => small_part_misfit(it, shift))
      OrdinaryLoad { load, rise: 10 * rng.between(22, 29) }
    }
    :shallow_slings => {
      offset = F64(rng.between(25, 60))
      has_small_part = rng.chance(0.3)
      load = best_load(edit rng, has_small_part, it => (it.balance_point().x.abs() - offset).abs())
      OrdinaryLoad { load, rise: 10 * rng.between(13, 16) - lean * 30 / 100 }
    }
  }
}

// Whether the job can be rigged is drawn first, and then a headroom that makes it so. Some loads
// can be rigged in every headroom, or in none, so it may take another load.
pub fn build_job(habit: Habit, lean: Percent, edit rng: Rng) -> Job {
  can_be_rigged = not rng.chance(share_of_jobs_to_stop)
  loop {
    load = build(habit, lean, edit rng).load
    jobs = headrooms
      .map(headroom => Job { load, headroom })
      .filter(job => job.can_be_rigged() == can_be_rigged)
    if not jobs.is_empty() { return jobs[rng.below(jobs.size)] }
  }
}

// The small part should move the balance point by `shift`. Neither the true point nor the false one
// should be near the middle, or the drill couldn't tell this habit from favoring the middle.
fn small_part_misfit(load: Load, shift: F64) -> F64 {
  (balance, bulky) = (load.balance_point().x, load.balance_of_bulky_parts())
  ((balance - bulky).abs() - shift).abs()
    + max(22.0 - bulky.abs(), 0.0)
    + max(22.0 - balance.abs(), 0.0)
}

fn best_load(edit rng: Rng, has_small_part: Bool, misfit: fn(Load) -> F64) -> Load {
  var best = random_load(edit rng, has_small_part)
  for _ in 1..candidates {
    load = random_load(edit rng, has_small_part)
    if misfit(load) < misfit(best) { best = load }
  }

  best
}

fn random_load(edit rng: Rng, has_small_part: Bool) -> Load {
  bulky = Kind.all.filter(kind => kind != :frame and not kind.is_small_and_heavy)
  var kinds = rng.sample(bulky, if has_small_part or rng.chance(0.5) { 3 } else { 4 })
  if has_small_part {
    kinds += rng.sample(Kind.all.filter(kind => kind.is_small_and_heavy), 1)
  }

  rng.shuffle(edit kinds)

  frame = Part { kind: :frame, x: 0, kg: random_weight(edit rng, :frame) }
  Load { parts: [frame] + lay_out(edit rng, kinds) }
}

// Stands the parts in a row from left to right, with the spare floor shared out at random.
fn lay_out(edit rng: Rng, kinds: [Kind]) -> List<Part> {
  spare = floor_width - kinds.sum(footprint)
  shifts = kinds.map(_ => rng.below(spare + 1)).sorted()
  var parts = List<Part>(), edge = -floor_width / 2
  for i, kind in kinds {
    center = edge + shifts[i] + footprint(kind) / 2
    parts.push(Part { kind, x: (center + 2).round_down(5), kg: random_weight(edit rng, kind) })
    edge += footprint(kind)
  }

  parts
}

fn footprint(kind: Kind) -> Int { max(kind.width, label_width) + gap }

fn random_weight(edit rng: Rng, kind: Kind) -> Int {
  (lightest, heaviest) = weight_range(kind)
  50 * rng.between(lightest / 50, heaviest / 50)
}
