// The moves that take a jet from idle into a passage of the show, and shut it afterward. A motor
// can't jump, so each takes as many ticks as the motor needs.
import ./banks { Seat }
import ./final_run { PumpPlan }
import ./network { Network }
import ./reel { Position }
import ./show { Jet, Pump, Step }
import ./track { Track, unpack }

// A motor's run at full speed. It first moves in the tick after `start`.
pub data Ramp { from: Position, to: Position, step: Step, start: Int }

// Returns a ramp from 0 that gets there in tick `end`.
fn Ramp.arriving(to: Position, step: Step, end: Int) -> Ramp {
  Ramp { from: 0, to, step, start: end - Int(to).abs().ceil_div(step) }
}

// Returns the tick in which it gets there.
pub fn Ramp.end(self) -> Int {
  claim every tick: Int { @has_arrived(tick) == (tick >= result) }

  @start + (Int(@to) - @from).abs().ceil_div(@step)
}

// Returns where the motor has been sent by the end of a tick.
pub fn Ramp.at(self, tick: Int) -> Int {
  claim min(@from, @to) <= result <= max(@from, @to)
  claim if tick <= @start { result == @from }
  claim if @has_arrived(tick) { result == @to }

  reach = max(tick - @start, 0) * @step
  min(max(Int(@to), @from - reach), @from + reach)
}

pub spec fn Ramp.has_arrived(self, tick: Int) -> Bool {
  (tick - @start) * @step >= (@to - @from).abs()
}

pub proof fn is_never_too_fast(ramp: Ramp, tick: Int) {
  require tick < Int.max_value()
  claim (ramp.at(tick + 1) - ramp.at(tick)).abs() <= ramp.step
}

// The ticks whose commands are the show's own, both included.
pub data Passage { from: Int, to: Int } where from <= to

// Returns one of three positions, by whether a tick is before the passage, in it or after it.
pub fn Passage.choose(self, tick: Int, before: Int, inside: Int, after: Int) -> Int {
  if tick < @from { before } else if tick <= @to { inside } else { after }
}

// Where the show's commands have sent a jet's motors before a passage, and its valve by the end.
pub data Edges { lean: Position, opening: Position, last_opening: Position }

pub data Ramps { turn: Ramp, open: Ramp, shut: Ramp }

// Whether the ramps take a jet from idle to the first edge before the passage, and from the last
// edge to a shut valve after it, at the speeds of its own motors.
pub spec fn Ramps.fit(
  self,
  jet: Jet,
  passage: Passage,
  lean: Int,
  opening: Int,
  last: Int,
) -> Bool {
  @turn.from == 0
    and @turn.to == lean
    and @turn.step == jet.swivel_step()
    and @open.from == 0
    and @open.to == opening
    and @open.step == jet.valve_step()
    and @shut.from == last
    and @shut.to == 0
    and @shut.step == jet.valve_step()
    and @turn.has_arrived(@open.start)
    and @open.has_arrived(passage.from - 1)
    and @shut.start == passage.to
}

// Whether no motor moves before tick `start`, and the valve is shut before tick `end`.
pub spec fn Ramps.lie_within(self, start: Int, end: Int) -> Bool {
  start <= min(@turn.start, @open.start) + 1 and @shut.has_arrived(end - 1) and @shut.to == 0
}

// The nozzle turns first. If it were still upright, an arch's opening would throw a spout.
pub fn Ramps.new(jet: Jet, passage: Passage, edges: Edges) -> Ramps {
  claim result.fit(jet, passage, edges.lean, edges.opening, edges.last_opening)

  open = Ramp.arriving(edges.opening, jet.valve_step(), passage.from - 1)
  Ramps {
    turn: Ramp.arriving(edges.lean, jet.swivel_step(), open.start),
    open,
    shut: Ramp { from: edges.last_opening, to: 0, step: jet.valve_step(), start: passage.to },
  }
}

// Returns the ramps for each of a pump's jets.
pub fn ramps_of(pump: Pump, plan: PumpPlan, passage: Passage) -> List<Ramps> {
  // They meet the show's own commands at both ends of the passage.
  claim result.size == pump.jets.size
  claim every jet in result { jet.turn.start <= jet.open.start and jet.shut.to == 0 }
  claim if Network(pump) returns layout {
    every j, jet in pump.jets {
      result[j].fit(
        jet,
        passage,
        position_at(plan.swivels, layout.seats[j], passage.from - 1),
        position_at(plan.valves, layout.seats[j], passage.from - 1 + jet.valve_delay),
        position_at(plan.valves, layout.seats[j], passage.to + jet.valve_delay),
      )
    }
  }

  seats = Network(pump).seats
  delays = pump.jets.map(jet => jet.valve_delay)
  leans = sent_by(passage.from - 1, plan.swivels, seats, List.filled(seats.size, 0))
  openings = sent_by(passage.from - 1, plan.valves, seats, delays)
  last_openings = sent_by(passage.to, plan.valves, seats, delays)
  List.filled_by(pump.jets.size, j => {
    edges = Edges { lean: leans[j], opening: openings[j], last_opening: last_openings[j] }
    Ramps(pump.jets[j], passage, edges)
  })
}

spec fn position_at(track: Track, seat: Seat, tick: Int) -> Int {
  track.at(tick).get(seat.bank).map(row => Int(row[seat.lane])) else 0
}

// Returns where each motor has been sent by the end of a tick. It gets there after its delay.
fn sent_by(tick: Int, track: Frozen<Track>, seats: [Seat], delays: [Size]) -> List<Position> {
  require delays.size == seats.size, every seat in seats { seat.bank < track.steps.size }
  claim result.size == seats.size
  claim every j, seat in seats { result[j] == position_at(track, seat, tick + delays[j]) }

  rows = unpack(track, tick, (delays.max() else 0) + 1)
  List.filled_by(seats.size, j => {
    Position(rows[delays[j] * track.steps.size + seats[j].bank][seats[j].lane])
  })
}
