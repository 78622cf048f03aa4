// The tuned code has to give exactly the answers of the plain versions in plain/.
import ./plain/planner as plain_planner
import ./plain/valve_program as plain_valve_program
import ./planner
import ./samples { AnyCue, AnyCues, AnyJet }
import ./show { Show }
import ./stage

fn expect_same_plan(show: Show) {
  (plan, plain) = (planner.plan(show), plain_planner.plan(show))
  for p, pump in show.pumps { expect samples.by_jet(pump, plan.pumps[p]) == plain.pumps[p] }

  start = stage.perform(show, plan).start
  var plain_program = List<u8>()
  plain_valve_program.write(show, plain, start, bytes => plain_program.extend(bytes))
  expect samples.valve_program(show, plan, start) == plain_program.utf8_lossy()
}

test "five jets are planned the plain way" (jets: [AnyJet; 5], first: AnyCue, more: AnyCues) {
  expect_same_plan(samples.show_of(jets, [first] + more))
}

test "any layout is planned the plain way" (seed: u64) {
  set_time_limit(120s)
  expect_same_plan(samples.random_show(seed))
}
