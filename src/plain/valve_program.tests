// The plain version of ../valve_program.stet, which the tests compare it with.
//
// Writes a plan as CSV, with a row for each command, in the order that they're sent.
import io
import ./planner { Plan }
import ../show { Light, Show }
import ../units { hundredths }

type Action = valve(Int) | swivel(Int) | light(Light)
data Row { tick: Int, jet: Str, action: Action }

// The lights are first set at tick `start`.
pub fn write(show: Show, plan: Plan, start: Int, add: fn([u8]) fails io.Error) {
  var rows = List<Row>()
  for p, pump in show.pumps {
    for j, jet in pump.jets {
      var light = jet.light_at(start)
      rows.push(Row { tick: start, jet: jet.name, action: :light(light) })
      for cue in jet.cues {
        if cue.light != light {
          rows.push(Row { tick: cue.at, jet: jet.name, action: :light(cue.light) })
        }

        light = cue.light
      }

      for command in plan.pumps[p][j].swivel.commands {
        rows.push(Row { tick: command.tick, jet: jet.name, action: :swivel(command.value) })
      }

      for command in plan.pumps[p][j].valve.commands {
        rows.push(Row { tick: command.tick, jet: jet.name, action: :valve(command.value) })
      }
    }
  }

  rows.sort_by_int(row => row.tick)
  add("seconds,jet,control,value\n")
  for row in rows {
    match row.action {
      :valve(opening) => add("{hundredths(row.tick)},{row.jet},valve,{hundredths(opening)}\n")
      :swivel(lean) => add("{hundredths(row.tick)},{row.jet},swivel,{hundredths(lean)}\n")
      :light(light) => add("{hundredths(row.tick)},{row.jet},light,{light.name}\n")
    }
  }
}
