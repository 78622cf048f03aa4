// Writes a plan as CSV, with a row for each command, in the order that they're sent.
import io
import ./banks { Seat }
import ./network { Network }
import ./planner { Plan }
import ./show { Light, Show }
import ./track { Playhead, Track }
import ./units { hundredths }

type Action = valve(Int) | swivel(Int) | light(Light)
data Row { tick: Int, jet: Str, action: Action }

// The lights are first set at tick `start`.
pub fn write(show: Show, plan: Plan, start: Int, add: fn([u8]) fails io.Error) {
  var rows = List<Row>()
  for p, pump in show.pumps {
    seats = Network(pump).seats
    swivels = moves_of(plan.pumps[p].swivels, seats)
    valves = moves_of(plan.pumps[p].valves, seats)
    for j, jet in pump.jets {
      var light = jet.light_at(start)
      rows.push(Row { tick: start, jet: jet.name, action: :light(light) })
      for cue in jet.cues {
        if cue.light != light {
          rows.push(Row { tick: cue.at, jet: jet.name, action: :light(cue.light) })
        }

        light = cue.light
      }

      for (tick, lean) in swivels[j] {
        rows.push(Row { tick, jet: jet.name, action: :swivel(lean) })
      }

      for (tick, opening) in valves[j] {
        rows.push(Row { tick: tick - jet.valve_delay, jet: jet.name, action: :valve(opening) })
      }
    }
  }

  rows.sort_by_int(row => row.tick)
  add("seconds,jet,control,value\n")
  for row in rows {
    match row.action {
      :valve(opening) => add("{hundredths(row.tick)},{row.jet},valve,{hundredths(opening)}\n")
      :swivel(lean) => add("{hundredths(row.tick)},{row.jet},swivel,{hundredths(lean)}\n")
      :light(light) => add("{hundredths(row.tick)},{row.jet},light,{light.name}\n")
    }
  }
}

// Returns each jet's moves, as ticks and positions.
pub fn moves_of(track: Track, seats: [Seat]) -> List<List<(Int, Int)>> {
  (from, to) = track.span()
  var moves = List.filled(seats.size, List<(Int, Int)>()), playhead = Playhead(track, from - 1)
  for tick in from..=to {
    if not playhead.advance(track) { continue }
    for j, seat in seats {
      position = playhead.positions[seat.bank][seat.lane]
      if position != (moves[j].last()?.1 else 0) { moves[j].push((tick, position)) }
    }
  }

  moves
}
