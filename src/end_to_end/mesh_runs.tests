// Helpers for running the command on a drawn grid.
import random
import server/scenarios { run_command, write_file }
import ../grid { Allowances }
import ../meshes { Mesh, Tie, drawn_mesh, some_allowances }
import ../printouts { entries_of }

pub fn write_mesh(mesh: Mesh) {
  write_file("yard", mesh.switchyard().join("\n"))
  write_file("plan", mesh.plan.join("\n"))
  write_file("matches", mesh.known.join("\n"))
}

pub fn command_for(allowances: Allowances) -> Text {
  options = allowances.lumped.map(kind => " --lump {kind.name}").join("")
  "yard plan matches" + options + if allowances.has_segments { " --segments" } else { "" }
}

// A drawn grid with some switches flipped, and the command that compares it with its options.
pub fn upset_mesh(seed: u32, flip_count: Int) -> (Mesh, Text) {
  var rng = random.new(Int(seed))
  allowances = some_allowances[rng.below(some_allowances.size)]
  var mesh = drawn_mesh(edit rng, 4 + rng.below(4), allowances)
  for _ in 0..min(flip_count, mesh.ties.size) { mesh.flip(rng.below(mesh.ties.size)) }
  (mesh, command_for(allowances))
}

// Such as "open s1".
pub fn flip_text(tie: Tie) -> Text { "{if tie.is_closed { "open" } else { "close" }} {tie.name}" }

// Rule 7, for a grid whose files have been written.
pub fn expect_one_cure_offered(mesh: Mesh, command: Str) {
  entries = entries_of(run_command(command).stdout)
  if entries.is_empty() { return }
  cures = mesh.ties.filter(tie => run_command("{command} --{flip_text(tie)}").exit_code == 0)
  expect cures.is_empty()
    or cures.any(tie => entries.all(entry => entry.ends_with("To remove it: {flip_text(tie)}")))
}
