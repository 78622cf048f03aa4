// The rules in NOTES.md, tried on whole generated shows.
import ./outcome
import ./planner { Plan }
import ./samples { AnyCue, AnyCues, AnyJet, show_of }
import ./show { Cue, Show }
import ./stage { Stage }
import ./water { Droplet }

// Returns the droplets that a performance throws, apart from some that rise less than 5 cm.
fn droplets_of(show: Show, plan: Plan) -> List<Droplet> {
  var stage = Stage(show, plan) catch _ { panic("the basin is large") }
  var thrown = List<Droplet>()
  full = stage.water.basin
  while not stage.is_over() {
    tick = stage.tick
    stage.step() catch _ { panic("the basin is large") }
    if tick % 20 == 0 {
      thrown.extend(stage.water.in_flight().filter(d => d.launched > tick - 20))
    }
  }

  expect stage.water.basin == full
  thrown
}

// Whether a jet threw water that peaked within 35 ms of the beat, at a height that's acceptable.
fn peaks(droplets: [Droplet], jet: Int, cue: Cue, is_acceptable: fn(F64) -> Bool) -> Bool {
  droplets.any(droplet => {
    speed = F64(droplet.upward) / 1e4
    seconds_off = F64(droplet.launched - cue.at) / 100.0 + speed / 9.81
    droplet.jet == jet and seconds_off.abs() <= 0.0351 and is_acceptable(speed * speed / 19.62)
  })
}

test "water peaks on the beat at its height, or the report says that it doesn't" (
  jets: [AnyJet; 5],
  first: AnyCue,
  more: AnyCues,
) {
  show = show_of(jets, [first] + more)
  plan = planner.plan(show)
  droplets = droplets_of(show, plan)
  for j, jet in show.pumps[0].jets {
    for c, cue in jet.cues {
      if outcome.miss_of(cue, plan.pumps[0].outcomes[j][c]) is some(:on_beat(_) | :crowded_out) {
        continue
      }

      asked = F64(cue.height) / 1e6
      expect peaks(
        droplets,
        j,
        cue,
        height => (height - asked).abs() <= max(asked * 0.02, 0.05) + 1e-6,
      )
    }
  }
}

test "the background never makes a featured jet visibly lower" (
  jets: [AnyJet; 5],
  first: AnyCue,
  more: AnyCues,
) {
  cues = [AnyCue { ..first, jet: 0 }] + more
  alone = planner.plan(show_of(jets, cues.filter(cue => cue.jet < 2))).pumps[0]
  show = show_of(jets, cues)
  together = planner.plan(show).pumps[0]
  for j in 0..2 {
    for c, cue in show.pumps[0].jets[j].cues {
      best = min(alone.outcomes[j][c]?.lowest.height else 0, cue.height)
      expect (together.outcomes[j][c]?.lowest.height else 0) >= best - max(cue.height / 50, 50_000)
    }
  }
}
