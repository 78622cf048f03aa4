// The tuned code has to give exactly the answers of the plain versions in plain/.
import ./plain/planner as plain_planner
import ./samples { AnyCue, AnyCues, AnyJet }
import ./show { Show }

fn expect_same_plan(show: Show) {
  expect samples.plan_by_jet(show) == plain_planner.plan(show).pumps
}

test "five jets are planned the plain way" (jets: [AnyJet; 5], first: AnyCue, more: AnyCues) {
  expect_same_plan(samples.show_of(jets, [first] + more))
}

test "any layout is planned the plain way" (seed: u64) {
  set_time_limit(120s)
  expect_same_plan(samples.random_show(seed))
}
