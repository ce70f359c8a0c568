import ./differences
import ./samples { inputs_of, surveyed }

// Lists the junctions' owners and the devices' roles, as in "a=A l=L m=L? n=L! o=". There m is a
// further circuit, n is out of place, and o has no role.
fn matching_of(switchyard: Str, plan: Str, known: Str = "terminal z Z") -> Text {
  survey = surveyed(inputs_of(switchyard, plan, known))
  matching = differences.compare(survey).matching
  var texts = List<Text>()
  for junction, owners in matching.owners {
    for planned in owners {
      texts.push("{survey.actual().points[junction].name}={survey.plan().points[planned].name}")
    }
  }

  for number, device in survey.actual().devices {
    role = matching.roles[number] else {
      texts.push("{device.name}=")
      continue
    }

    planned = survey.plan().devices[survey.connections.all[role.connection].devices[0]]
    mark = if not role.is_required {
      "?"
    } else if matching.is_in_place(number, role) {
      ""
    } else {
      "!"
    }

    texts.push("{device.name}={planned.name}{mark}")
  }

  texts.join(" ")
}

const yard: Str = "terminal z 230; terminal a 230; terminal b 230; load d a; "
const one_line: Str = "junction Z 230; junction A 230; line L A Z; load D A"

test "parallel lines are circuits of one planned line" {
  expect matching_of(yard + "switch s a b closed; line l z a; line m b z", one_line)
    == "z=Z a=A d=D l=L m=L?"
}

test "the circuit that's in service is the one that counts, unless a match names the other" {
  switchyard = yard + "switch s a b open; line l z b; line m z a"
  expect matching_of(switchyard, one_line) == "z=Z a=A d=D l= m=L"
  expect matching_of(switchyard, one_line, "terminal z Z; line l L") == "z=Z a=A d=D l=L! m=L?"
}

test "a junction with planned devices is a piece of their planned junction" {
  switchyard = yard + "switch s a b open; line l z a; line m z b; shunt h b"
  expect matching_of(switchyard, one_line + "; shunt H A") == "z=Z a=A b=A d=D l=L m=L? h=H"
}

test "a further circuit that could be either of two lines doesn't say whose piece it's on" {
  lines = each("line l z a; line m z c;", "line m z c; line l z a;")
  switchyard = yard
    + lines
    + "terminal c 230; terminal p 230; switch s a c open;"
    + "switch r c p open; generator g c; line n z p; shunt h p; shunt k p"
  plan = one_line + "; junction C 230; line M Z C; generator G C; shunt H C; shunt K C"
  found = matching_of(switchyard, plan, "terminal z Z; terminal a A; terminal c C")
  expect found.starts_with("z=Z a=A c=C p=C ") and found.ends_with(" n=M? h=H k=H")
}

test "a line to another substation isn't a further circuit" {
  expect matching_of(yard + "line l z a; line m z b; load e b", one_line) == "z=Z a=A d=D l=L m= e="
}

test "equipment is matched one for one, unless matches say otherwise" {
  switchyard = yard + "line l z a; load e a"
  expect matching_of(switchyard, one_line) == "z=Z a=A d=D l=L e="
  expect matching_of(switchyard, one_line, "load d D; load e D") == "z=Z a=A d=D l=L e=D"
}
