import ./samples { inputs_of, surveyed }

type Terminal = Int where 0 <= it < 6
type Ties = List<(Terminal, Terminal, Bool)> where it.size <= 8
type Devices = List<(Terminal, Terminal)> where it.size <= 6

// For each junction that has anything, its loads, its lines and its known terminals.
fn contents(board: Switchboard) -> List<Text> {
  var found = List<Text>()
  for junction, attached in board.junctions.attachments {
    lines = attached.filter(each => each.kind is :line).map(each => (each.device, each.end))
    known = board.known_in(junction).size
    if attached.size + known > 0 { found.push("{attached.size - lines.size} {lines} {known}") }
  }

  found.sorted()
}

test "switches are grouped only if their flips do the same, and left out only if they do nothing" (
  ties: Ties,
  devices: Devices,
  known: Terminal,
) {
  var switchyard = ""
  for terminal in 0..6 { switchyard.add("terminal t{terminal} 230;") }
  for number, (a, b, is_closed) in ties {
    if a != b {
      switchyard.add("switch s{number} t{a} t{b} {if is_closed { "closed" } else { "open" }};")
    }
  }

  for number, (a, b) in devices {
    switchyard.add(if a < b { "line d{number} t{a} t{b};" } else { "load d{number} t{a};" })
  }

  survey = surveyed(inputs_of(switchyard, "junction A 230", "terminal t{known} A"))
  board = Switchboard.new(survey)
  all = List.filled_by(survey.positions.size, switch => Size(switch))
  grouped = board.group_by_effect(all)
  for switch in all {
    changed = survey.changed([switch])
    group = grouped.first_where(each => each.has(switch))
    expect (group is none) == (changed.junctions.of_terminal == survey.junctions.of_terminal)
    first = survey.changed([(group else continue)[0]])
    expect contents(Switchboard.new(changed)) == contents(Switchboard.new(first))
  }
}

test "the switches of a chain are one group, and so are those of like loads" {
  inputs = inputs_of(
    "terminal a 230; terminal t 230; terminal u 230; terminal v 230; terminal b 230; load d u;"
      + "load e v; line l a b; switch s0 a t closed; switch s1 t u closed; switch s2 a v closed",
    "",
  )
  survey = surveyed(inputs)
  expect Switchboard.new(survey).group_by_effect([2, 0, 1]) == [[2, 0, 1]]
}
