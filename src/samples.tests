// Helpers for writing a test's grid in a few lines, and comparing it.
import ./diagnosis { diagnose }
import ./explanations { explain_all }
import ./grid { Allowances, Inputs }
import ./reading
import ./report
import ./survey { Survey }

// In these texts, a semicolon ends a line.
pub fn inputs_of(
  switchyard_text: Str,
  plan_text: Str,
  known_text: Str = "",
  allowances: Allowances = Allowances {},
) -> Inputs {
  switchyard = reading.read_switchyard(switchyard_text.replace(";", "\n"))
  plan = reading.read_plan(plan_text.replace(";", "\n"))
  known = reading.read_known(known_text.replace(";", "\n"), switchyard.model, plan)
  Inputs { switchyard, plan, known, allowances }
}

// With the switches as the file has them.
pub fn surveyed(inputs: Inputs) -> Survey { Survey.new(inputs, inputs.switchyard.positions()) }

pub fn report_of(inputs: Inputs, is_brief: Bool = false) -> Text {
  survey = surveyed(inputs)
  diagnosed = diagnose(survey)
  report.write(diagnosed.comparison, explain_all(diagnosed), lists_junctions: not is_brief)
}
