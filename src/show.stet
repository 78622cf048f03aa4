// A fountain and its show, in the fixed-point units of units.stet.
import ./timing { Timing }
import ./units { Height, Lean, max_height, max_lean }

pub data Show {
  timing: Timing,
  last_beat: Size,  // the latest end of any hold as it was asked for, in thousandths
  basin: Size,
  pumps: List<Pump>,
}

// A pump and the tree of pipes that it feeds. Junction 0 is the pump's outlet, and junction n + 1
// is the far end of pipe n.
pub data Pump {
  name: Text,
  head: Height,     // how high it can push water when none is flowing
  free_flow: Size,  // the water that it moves in a tick when nothing holds it back
  pipes: List<Pipe> = [],
  jets: List<Jet> = [],
}

// A pipe comes after the one that feeds it.
pub data Pipe { from: Size, length: Size, bore: Size }

pub data Jet {
  name: Text,
  from: Size,
  x: Int,
  nozzle: Size,
  is_featured: Bool,
  travel: Travel,
  valve_delay: Size,  // the ticks from a command until the valve obeys it
  swivel: Swivel,
  light: Light,  // for cues that don't name one
  cues: List<Cue> = [],
}

// Water should be peaking at this height from tick `at` to tick `asked_end`, and the report goes by
// that. But a jet's cues are in order, and each is only played and swept `until` the next begins.
pub data Cue {
  line: Int,
  beat: Count,  // in thousandths
  at: Count,
  until: Count,
  asked_end: Count,
  height: i32 where 0 <= it <= max_height,
  lean: i16 where -max_lean <= it <= max_lean,
  last_lean: i16 where -max_lean <= it <= max_lean,
  light: Light,
} where at < until or lean == last_lean  // A sweep takes time.

// Names one of a pump's cues, by its jet's place in the pump and its own place in that jet's cues.
pub data CueId { jet: Size, cue: Size }

pub fn Pump.cue(self, id: CueId) -> Cue { @jets[id.jet].cues[id.cue] }

// A show lasts up to 100,000 beats, and up to 60 million ticks.
pub type Count = i32 where 0 <= it <= 100_000_000

// Returns the lean at some ticks into a cue's sweep.
pub fn Cue.lean_after(self, ticks: Size) -> Lean {
  hold = Int(@until) - @at
  if ticks >= hold { @last_lean } else { @lean + (Int(@last_lean) - @lean) * ticks / hold }
}

// The least milliseconds from shut to fully open.
pub type Travel = Int where 10 <= it <= 10_000

// The most that a nozzle turns in a second, in thousandths of a degree.
pub type Swivel = Int where 1000 <= it <= 12_000_000

// The most that a motor moves in a tick.
pub type Step = Int where 1 <= it <= 2 * max_lean

pub fn Jet.valve_step(self) -> Step {
  // It's the largest at which all 10,000 of an opening, in ticks of 10 ms, take the travel time.
  claim result * @travel <= 10_000 * 10 < (result + 1) * @travel

  units.fully_open * units.ms_per_tick / @travel
}

pub fn Jet.swivel_step(self) -> Step {
  // It's the largest at which a second's 100 ticks, in hundredths of a degree, are within `swivel`.
  claim result * 100 * 10 <= @swivel < (result + 1) * 100 * 10

  @swivel * units.degree / (1000 * units.ticks_per_second)
}

pub type Light = white | red | amber | gold | green | aqua | blue | violet | pink

// Returns the last cue whose beat has come.
pub fn Jet.cue_at(self, tick: Int) -> Cue? {
  @cues.get(@cues.partition_point(cue => cue.at <= tick) - 1)
}

// A light changes on the beat. Before that, it already has its first cue's color.
pub fn Jet.light_at(self, tick: Int) -> Light {
  @cue_at(tick)?.light else @cues.first()?.light else @light
}

pub fn Show.jet_count(self) -> Int { @pumps.sum(pump => pump.jets.size) }

pub fn Show.cue_count(self) -> Int { @pumps.sum(pump => pump.jets.sum(jet => jet.cues.size)) }
