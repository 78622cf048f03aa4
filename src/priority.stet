// Decides how far a pump's background jets are lowered, so that its featured jets keep the pressure
// that they need. The featured jets' flows are taken as given, and only the background's are
// scaled.
import ./units { Speed }

pub const whole = 4096

// The fraction of their speed that the background jets are allowed, in parts of `whole`.
pub type Share = Int where 0 <= it <= whole

// What's asked of a junction and of the segment that leads to it. A flow is given as the speed that
// it has in the segment, whose square is the head that it loses there.
pub data Load {
  from: Size,
  featured_flow: Size = 0,
  background_flow: Size = 0,
  need: Speed = 0,  // the pressure that the featured jets at this junction need
}

// The head that's left at a junction, as the square of a pressure.
pub spec fn head_at(source: Int, loads: [Load], share: Int, junction: Int) -> Int {
  decreases max(junction, 0)

  if not 0 <= junction < loads.size { return 0 }
  load = loads[junction]
  before = if load.from < junction {
    head_at(source, loads, share, load.from)
  } else {
    source * source
  }

  flow = load.featured_flow + load.background_flow * share / whole
  max(before - flow * flow, 0)
}

pub spec fn features_are_fed(source: Int, loads: [Load], share: Int) -> Bool {
  every k in 0..loads.size {
    head_at(source, loads, share, k) >= loads[k].need * loads[k].need
  }
}

// The largest share up to `most` that leaves the featured jets fed, or else 0.
pub spec fn largest_share(source: Int, loads: [Load], most: Int) -> Int {
  claim 0 <= result <= max(most, 0)
  claim result == 0 or features_are_fed(source, loads, result)
  claim every more in result + 1..=most { not features_are_fed(source, loads, more) }

  if most <= 0 { return 0 }
  if features_are_fed(source, loads, most) { most } else { largest_share(source, loads, most - 1) }
}

// The answer doesn't depend on the guess, but it's found sooner if it's the guess or one more.
// `heads` is scratch space.
pub fn background_share(source: Speed, loads: [Load], guess: Share, edit heads: [Int]) -> Share {
  require heads.size == loads.size

  // While the background gets anything at all, no featured jet is short of pressure.
  claim if result > 0 { features_are_fed(source, loads, result) }

  // The background is lowered no further than it has to be.
  claim every more in result + 1..=whole { not features_are_fed(source, loads, more) }
  claim result == largest_share(source, loads, whole)
  claim never allocates

  var low = 0, high = whole + 1, next = min(guess + 1, whole)
  while high - low > 1 {
    // A share of 0 is never tried, since it's the answer even if the featured jets are still short.
    invariant low == 0 or features_are_fed(source, loads, low)

    // The search closes in on the first share that's too much.
    invariant high > whole or not features_are_fed(source, loads, high)

    middle = if low < next < high and guess <= next <= guess + 2 { next } else { (low + high) / 2 }
    if is_enough(source, loads, middle, edit heads) {
      (low, next) = (middle, middle + 1)
    } else {
      (high, next) = (middle, middle - 1)
    }
  }

  prove every more in high..=whole { not features_are_fed(source, loads, more) } by {
    less_is_safer(source, loads, high, more)
  }

  low
}

// Whether every featured jet has its pressure when the background gets this share.
pub fn is_enough(source: Speed, loads: [Load], share: Share, edit heads: [Int]) -> Bool {
  require heads.size == loads.size
  claim result == features_are_fed(source, loads, share)

  for junction, load in loads {
    invariant every k in 0..junction {
      heads[k] == head_at(source, loads, share, k)
        and 0 <= heads[k] <= source * source
        and heads[k] >= loads[k].need * loads[k].need
    }

    before = if load.from < junction { heads[load.from] } else { source * source }
    flow = load.featured_flow + load.background_flow * share / whole
    head = if flow > source { 0 } else { max(before - flow * flow, 0) }
    prove head == head_at(source, loads, share, junction)
    if head < load.need * load.need { return false }
    heads[junction] = head
  }

  true
}

// Along the way to a junction, the head that's lost is squared × s² + 2 × linear × s + fixed, where
// s is the background's fraction.
pub data Loss { squared: F64 = 0.0, linear: F64 = 0.0, fixed: F64 = 0.0 }

// Solves for the share as though no flow were rounded. `losses` is scratch space.
pub fn guess_share(source: Speed, loads: [Load], edit losses: [Loss]) -> Share {
  require losses.size == loads.size

  var fraction = 1.0
  for junction, load in loads {
    before = if load.from < junction { losses[load.from] } else { Loss {} }
    (featured, background) = (F64(load.featured_flow), F64(load.background_flow))
    loss = Loss {
      squared: before.squared + background * background,
      linear: before.linear + background * featured,
      fixed: before.fixed + featured * featured,
    }

    losses[junction] = loss
    if load.need > 0 {
      spare = max(F64(source * source - load.need * load.need) - loss.fixed, 0.0)
      root = (loss.linear * loss.linear + loss.squared * spare).sqrt()
      fraction = min(fraction, spare / (root + loss.linear + 1.0))
    }
  }

  (fraction * F64(whole)).to_int_clamped(0, whole)
}

// Lowering the background never costs a featured jet any pressure.
proof fn less_is_safer(source: Int, loads: [Load], less: Int, more: Int) {
  require 0 <= less <= more
  claim if features_are_fed(source, loads, more) { features_are_fed(source, loads, less) }

  prove every k in 0..loads.size {
    head_at(source, loads, less, k) >= head_at(source, loads, more, k)
  }
}

// Whether each junction needs the same in both, and has no more flow in `light` than in `heavy`.
pub spec fn is_lighter(light: [Load], heavy: [Load]) -> Bool {
  light.size == heavy.size and every j in 0..light.size {
    light[j].from == heavy[j].from
      and light[j].need == heavy[j].need
      and light[j].featured_flow + light[j].background_flow
        <= heavy[j].featured_flow + heavy[j].background_flow
  }
}

// If the whole background fits an overestimate of the flows, it fits the flows.
pub proof fn lighter_is_safer(source: Int, light: [Load], heavy: [Load]) {
  require is_lighter(light, heavy), features_are_fed(source, heavy, whole)
  claim largest_share(source, light, whole) == whole

  prove every k in 0..light.size {
    head_at(source, light, whole, k) >= head_at(source, heavy, whole, k)
  } by {
    lighter_keeps_more(source, light, heavy, k)
  }
}

proof fn lighter_keeps_more(source: Int, light: [Load], heavy: [Load], k: Int) {
  require is_lighter(light, heavy), 0 <= k < light.size
  decreases k
  claim head_at(source, light, whole, k) >= head_at(source, heavy, whole, k)

  if light[k].from < k { lighter_keeps_more(source, light, heavy, light[k].from) }
  less = light[k].featured_flow + light[k].background_flow * whole / whole
  more = heavy[k].featured_flow + heavy[k].background_flow * whole / whole
  prove 0 <= less <= more
  prove less * less <= more * more
}
