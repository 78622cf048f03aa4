// The moves that take a jet from idle into a passage of the show, and shut it afterward. A motor
// can't jump, so each takes as many ticks as the motor needs.
import ./reel { Position }
import ./show { Jet, Step }

// A motor's run at full speed. It first moves in the tick after `start`.
pub data Ramp { from: Position, to: Position, step: Step, start: Int }

// Returns a ramp from 0 that gets there in tick `end`.
fn Ramp.arriving(to: Position, step: Step, end: Int) -> Ramp {
  Ramp { from: 0, to, step, start: end - Int(to).abs().ceil_div(step) }
}

// Returns the tick in which it gets there.
pub fn Ramp.end(self) -> Int { @start + (Int(@to) - @from).abs().ceil_div(@step) }

// Returns where the motor has been sent by the end of a tick.
pub fn Ramp.at(self, tick: Int) -> Int {
  reach = max(tick - @start, 0) * @step
  min(max(Int(@to), @from - reach), @from + reach)
}

// The ticks whose commands are the show's own, both included.
pub data Passage { from: Int, to: Int } where from <= to

// Where the show's commands have sent a jet's motors before a passage, and its valve by the end.
pub data Edges { lean: Position, opening: Position, last_opening: Position }

pub data Ramps { turn: Ramp, open: Ramp, shut: Ramp }

// The nozzle turns first. If it were still upright, an arch's opening would throw a spout.
pub fn Ramps.new(jet: Jet, passage: Passage, edges: Edges) -> Ramps {
  open = Ramp.arriving(edges.opening, jet.valve_step(), passage.from - 1)
  Ramps {
    turn: Ramp.arriving(edges.lean, jet.swivel_step(), open.start),
    open,
    shut: Ramp { from: edges.last_opening, to: 0, step: jet.valve_step(), start: passage.to },
  }
}
