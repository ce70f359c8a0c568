// Helpers for writing a test's grid in a few lines.
import ./grid { Allowances, Inputs }
import ./reading

// In these texts, a semicolon ends a line.
pub fn inputs_of(
  switchyard_text: Str,
  plan_text: Str,
  known_text: Str = "",
  allowances: Allowances = Allowances {},
) -> Inputs {
  switchyard = reading.read_switchyard(switchyard_text.replace(";", "\n"))
  plan = reading.read_plan(plan_text.replace(";", "\n"))
  known = reading.read_known(known_text.replace(";", "\n"), switchyard.model, plan)
  Inputs { switchyard, plan, known, allowances }
}
