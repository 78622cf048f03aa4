// A show that's been planned and performed. The report and the outputs are all made from this.
import ./passage_warnings
import ./planner { Plan }
import ./ramp { Passage }
import ./report
import ./show { Show }
import ./stage { Summary }
import ./valve_program { ValveProgram }
import ./warnings

pub type Preview { pub readonly show: Show, pub readonly plan: Plan, pub readonly summary: Summary }

// This fails if the basin runs dry.
pub fn Preview.new(take show: Show) -> Preview {
  plan = planner.plan(show)
  summary = stage.perform(show, plan)
  Preview { show, plan, summary }
}

// With no passage, it's the whole show's.
pub fn Preview.valve_program(self, passage: Passage?) -> ValveProgram {
  cut = passage else return ValveProgram(@show, @plan, @summary.start)
  ValveProgram.cut(@show, @plan, cut)
}

// A passage's lines follow the whole show's report.
pub fn Preview.report(self, passage: Passage?) -> Text {
  whole = report.text(@show, @plan, @summary, warnings.of_show(@show, @plan))
  cut = passage else return whole
  whole
    + report.passage(@valve_program(cut).tally(@plan))
    + report.stray_in_passage(@show, passage_warnings.of_show(@show, @plan, cut))
}
