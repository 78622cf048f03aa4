// Plays a pump's commands into water, for the warnings. What it finds is what the valve program
// throws, whether that's the whole show's or a passage's.
import ./banks { LaneOpening, Openings, lanes }
import ./final_run { PumpPlan }
import ./network { Network }
import ./ramp { Passage, Ramps }
import ./show { Pump }
import ./track { Playhead }
import ./units { Speed }

// What one jet does in one tick. It has no speed if its valve is shut.
pub data JetTick { tick: Int, lean: Int, speed: Speed? }

// What a passage's file does with a pump's motors, where that isn't what the show does. Each list
// has an item for each jet.
pub type PassageFile {
  passage: Passage,
  ramps: List<Ramps>,
  delays: List<Size>,
  last_leans: List<Int>,
}

pub fn PassageFile.new(pump: Pump, plan: PumpPlan, passage: Passage) -> PassageFile {
  at_end = Playhead(plan.swivels, passage.to)
  PassageFile {
    passage,
    ramps: ramp.ramps_of(pump, plan, passage),
    delays: pump.jets.map(jet => jet.valve_delay),
    last_leans: Network(pump).seats.map(seat => Int(at_end.positions()[seat.bank][seat.lane])),
  }
}

// Returns the spans, from one tick up to another, in which the file can throw water that the show
// doesn't. Between them, every motor is where the show has it.
pub fn PassageFile.differing_spans(self) -> List<(Int, Int)> {
  longest_delay = @delays.max() else return []
  first = @ramps.map(jet => jet.open.start).min() else return []
  last = @ramps.map(jet => jet.shut.end()).max() else return []
  [
    (first, min(@passage.from + longest_delay, @passage.to + 1)),
    (@passage.to + 1, last + longest_delay + 1),
  ]
}

fn PassageFile.opening(self, jet: Size, tick: Int, in_show: Int) -> LaneOpening {
  (ramps, sent) = (@ramps[jet], tick - @delays[jet])
  i32(@passage.choose(sent, ramps.open.at(sent), in_show, ramps.shut.at(sent)))
}

fn PassageFile.lean(self, jet: Size, tick: Int, in_show: Int) -> Int {
  @passage.choose(tick, @ramps[jet].turn.at(tick), in_show, @last_leans[jet])
}

// Plays from one tick up to another, and shows `see` each jet by its number. With no `file`, it's
// the whole show that's played.
pub inline fn play(
  pump: Pump,
  plan: PumpPlan,
  file: PassageFile?,
  from: Int,
  to: Int,
  see: fn(Size, JetTick),
) {
  var pipes = Network(pump), openings = List<Openings>.filled(pipes.banks.size, [0; lanes])
  var valves = Playhead(plan.valves, from), swivels = Playhead(plan.swivels, from)
  var has_moved = true
  for tick in from..to {
    // The pressures only have to be solved when a valve may have moved.
    if has_moved or file is not none {
      for b, row in valves.positions() { openings[b] = banks.row_of(k => LaneOpening(row[k])) }
      if file is some(cut) {
        for j, seat in pipes.seats {
          edit opening = openings[seat.bank][seat.lane]
          opening = cut.opening(j, tick, opening)
        }
      }

      pipes.solve(openings)
    }

    leans = swivels.positions()
    for j, seat in pipes.seats {
      (opening, lean) = (openings[seat.bank][seat.lane], Int(leans[seat.bank][seat.lane]))
      see(j, JetTick {
        tick,
        lean: file?.lean(j, tick, lean) else lean,
        speed: if opening == 0 { none } else { pipes.speed_of(seat, opening) },
      })
    }

    _ = swivels.advance()
    has_moved = valves.advance()
  }
}
