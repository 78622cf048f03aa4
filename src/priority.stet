// Decides how far a pump's background jets are lowered, so that its featured jets keep the pressure
// that they need. The featured jets' flows are taken as given, and only the background's are
// scaled.
import ./units { Speed }

pub const whole = 4096

// The fraction of their speed that the background jets are allowed, in parts of `whole`.
pub type Share = Int where 0 <= it <= whole

// What's asked of a junction and of the segment that leads to it. A flow is given as the speed that
// it has in the segment, whose square is the head that it loses there.
pub data Load {
  from: Size,
  featured_flow: Size = 0,
  background_flow: Size = 0,
  need: Speed = 0,  // the pressure that the featured jets at this junction need
}

// The head that's left at a junction, as the square of a pressure.
spec fn head_at(source: Int, loads: [Load], share: Int, junction: Int) -> Int {
  decreases max(junction, 0)

  if not 0 <= junction < loads.size { return 0 }
  load = loads[junction]
  before = if load.from < junction {
    head_at(source, loads, share, load.from)
  } else {
    source * source
  }

  flow = load.featured_flow + load.background_flow * share / whole
  max(before - flow * flow, 0)
}

spec fn features_are_fed(source: Int, loads: [Load], share: Int) -> Bool {
  every k in 0..loads.size {
    head_at(source, loads, share, k) >= loads[k].need * loads[k].need
  }
}

// `heads` is scratch space.
pub fn background_share(source: Speed, loads: [Load], edit heads: [Int]) -> Share {
  require heads.size == loads.size

  // While the background gets anything at all, no featured jet is short of pressure.
  claim if result > 0 { features_are_fed(source, loads, result) }

  // The background is lowered no further than it has to be.
  claim every more in result + 1..=whole { not features_are_fed(source, loads, more) }
  claim never allocates

  if is_enough(source, loads, whole, edit heads) { return whole }
  var low = 0, high = whole
  while high - low > 1 {
    // A share of 0 is never tried, since it's the answer even if the featured jets are still short.
    invariant low == 0 or features_are_fed(source, loads, low)

    // The search closes in on the first share that's too much.
    invariant not features_are_fed(source, loads, high)

    middle = (low + high) / 2
    if is_enough(source, loads, middle, edit heads) { low = middle } else { high = middle }
  }

  prove every more in high..=whole { not features_are_fed(source, loads, more) } by {
    less_is_safer(source, loads, high, more)
  }

  low
}

fn is_enough(source: Speed, loads: [Load], share: Share, edit heads: [Int]) -> Bool {
  require heads.size == loads.size
  claim result == features_are_fed(source, loads, share)

  for junction, load in loads {
    invariant every k in 0..junction {
      heads[k] == head_at(source, loads, share, k)
        and 0 <= heads[k] <= source * source
        and heads[k] >= loads[k].need * loads[k].need
    }

    before = if load.from < junction { heads[load.from] } else { source * source }
    flow = load.featured_flow + load.background_flow * share / whole
    head = if flow > source { 0 } else { max(before - flow * flow, 0) }
    prove head == head_at(source, loads, share, junction)
    if head < load.need * load.need { return false }
    heads[junction] = head
  }

  true
}

// Lowering the background never costs a featured jet any pressure.
proof fn less_is_safer(source: Int, loads: [Load], less: Int, more: Int) {
  require 0 <= less <= more
  claim if features_are_fed(source, loads, more) { features_are_fed(source, loads, less) }

  prove every k in 0..loads.size {
    head_at(source, loads, less, k) >= head_at(source, loads, more, k)
  }
}
