import ./goal { asked_heights }
import ./samples { by_jet }

// With legs of a few ticks, nearly every act's first guess is wrong, and changes cross many acts.
test "the way that a rehearsal is cut up doesn't change the plan" (seed: u64, ticks: u8) {
  set_time_limit(120s)
  pump = samples.random_show(seed).pumps[0]
  score = Score(pump)
  var usual = Draft { score, memory: Memory(score) }
  var chopped = Draft { score, memory: Memory(score, sizes: (1 + ticks % 16, 1)) }
  usual.patient = asked_heights(pump).map(goal => goal.id).filter(id => id.cue % 2 == 0)
  chopped.patient = usual.patient
  usual.perfect(pump, shut: [100, 101])
  chopped.perfect(pump, shut: [])
  chopped.perfect(pump, shut: [100, 101])
  expect chopped.extremes() == usual.extremes()
  expect by_jet(pump, chopped.final_run(pump)) == by_jet(pump, usual.final_run(pump))
}
