// The plain version of ../valve_program.stet, which the tests compare it with.
//
// Writes a plan as CSV, with a row for each command, in the order that they're sent.
import io
import ./planner { Plan }
import ./track { Track }
import ../show { Light, Show }
import ../units { hundredths }

type Action = valve(Int) | swivel(Int) | light(Light)
data Row { tick: Int, jet: Str, action: Action }

// The lights are first set at tick `start`.
pub fn write(show: Show, plan: Plan, start: Int, add: fn([u8]) fails io.Error) {
  var rows = List<Row>()
  for p, pump in show.pumps {
    for j, jet in pump.jets {
      var light = jet.light_at(start)
      rows.push(Row { tick: start, jet: jet.name, action: :light(light) })
      for cue in jet.cues {
        if cue.light != light {
          rows.push(Row { tick: cue.at, jet: jet.name, action: :light(cue.light) })
        }

        light = cue.light
      }

      for command in plan.pumps[p][j].swivel.commands {
        rows.push(Row { tick: command.tick, jet: jet.name, action: :swivel(command.value) })
      }

      for command in plan.pumps[p][j].valve.commands {
        rows.push(Row { tick: command.tick, jet: jet.name, action: :valve(command.value) })
      }
    }
  }

  write_rows(rows, add)
}

// Writes the passage from one tick to another, both included.
pub fn write_passage(show: Show, plan: Plan, from: Int, to: Int, add: fn([u8]) fails io.Error) {
  var rows = List<Row>()
  for p, pump in show.pumps {
    for j, jet in pump.jets {
      for tick in from..=to {
        if tick == from or jet.light_at(tick) != jet.light_at(tick - 1) {
          rows.push(Row { tick, jet: jet.name, action: :light(jet.light_at(tick)) })
        }
      }

      (swivel, valve) = (plan.pumps[p][j].swivel, plan.pumps[p][j].valve)
      opening = steps(0, left_by(valve, from - 1), jet.valve_step())
      turning = steps(0, left_by(swivel, from - 1), jet.swivel_step())
      shutting = steps(left_by(valve, to), 0, jet.valve_step())
      leans = timed(turning, from - opening.size - turning.size) + between(swivel, from, to)
      openings =
        timed(opening, from - opening.size) + between(valve, from, to) + timed(shutting, to + 1)
      for (tick, value) in leans {
        rows.push(Row { tick, jet: jet.name, action: :swivel(value) })
      }

      for (tick, value) in openings {
        rows.push(Row { tick, jet: jet.name, action: :valve(value) })
      }
    }
  }

  write_rows(rows, add)
}

fn left_by(track: Track, tick: Int) -> Int {
  track.commands.last_where(command => command.tick <= tick)?.value else 0
}

fn between(track: Track, from: Int, to: Int) -> List<(Int, Int)> {
  track.commands.filter(it => from <= it.tick <= to).map(it => (Int(it.tick), Int(it.value)))
}

// Returns the positions that a motor goes through on its way to a goal.
fn steps(first: Int, goal: Int, step: Int) -> List<Int> {
  var position = first, positions = List<Int>()
  while position != goal {
    position += (goal - position).clamp(-step, step)
    positions.push(position)
  }

  positions
}

fn timed(positions: [Int], first_tick: Int) -> List<(Int, Int)> {
  List.filled_by(positions.size, i => (first_tick + i, positions[i]))
}

fn write_rows(take rows: List<Row>, add: fn([u8]) fails io.Error) {
  rows.sort_by_int(row => row.tick)
  add("seconds,jet,control,value\n")
  for row in rows {
    match row.action {
      :valve(opening) => add("{hundredths(row.tick)},{row.jet},valve,{hundredths(opening)}\n")
      :swivel(lean) => add("{hundredths(row.tick)},{row.jet},swivel,{hundredths(lean)}\n")
      :light(light) => add("{hundredths(row.tick)},{row.jet},light,{light.name}\n")
    }
  }
}
