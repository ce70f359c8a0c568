# Notes

## Open questions about the spec
None.

## Rules that must always hold
1. Two terminals share a junction exactly when closed switches connect them.
2. Junctions at different voltages are never paired.
3. If I make the switch change that's offered for a difference and run the command again, that
   difference is gone.
4. A match that I supplied is followed or refused, even where ignoring it would leave fewer
   differences.
5. Parallel lines that the plan has as one line aren't a difference.
6. I'm never told that the models agree when a planned connection isn't there.
7. On a grid of up to 100 planned junctions, if one `--open` or `--close` would give "No
   differences", then every difference that I'm shown is offered one switch that does just that.
8. The same files give the same report, on any machine.
9. Every device that's taken as one with others is listed once, and really is where the plan says. A
   line's segments run unbroken between its two junctions, with nothing tapped off.
10. Rules 1 to 8 hold with `--lump` and `--segments` too, and neither changes a report without it.
11. With `--same-names`, apart from the count, the report is just what I'd get by adding the counted
    matches to my matches file. The rules above hold with it, and it changes no report without it.
12. An area that's switched out, and that neither the plan nor a known match needs, is never a
    difference.

## Other rules
- Voltages have to be equal to be paired, and not just close.
- One of two circuits being out is no difference when the plan has them as one, unless a known match
  names that circuit. Transformers count as lines.
- Loads, generators and shunts are one for one, unless known matches say otherwise or their kind is
  lumped. Then each planned one still needs a device of its own, and further ones at its junction
  are like parallel circuits.
- With `--segments`, a junction with just two lines and no counterpart in the plan is a joint, unless
  its run of lines ends where it began, as when its ends are merged. Lines that meet at joints are
  one line, and an open switch between two of them switches it all out. Segments with different known
  matches are never joined.
- A switch or a line between two voltages is refused, and so is one with both ends at one point, or
  a known match between different voltages.
- With `--same-names`, a terminal is matched to the planned junction of exactly its name, and a device
  to the plan's one of its keyword and name, if their voltages are equal. If they aren't, the run goes
  on and says nothing of it. Switches play no part.
- What the matches file matches keeps that match and isn't counted, whatever it's called (rule 4). A
  thing in the plan that the file names is still matched by its namesake as well.
- Matches by name come after those of the file, in the switchyard's order.
- A voltage is above 0, and has at most three decimal places. A name has no control characters.
- A name is printed in quotes if it needs them in the files.
- A name has to be unique only among things of the same keyword in one file.
- A junction of the switchyard is called by its first terminal in the file.
- A device that's switched out or bypassed, and that the plan doesn't need, is noted and is no
  difference. Nor is an area that both descriptions isolate.
- A dead area may be tied to the planned grid by way of idle busbars or other dead areas.
- The plan needs an area if a planned junction is paired in it, or one of its devices stands in for a
  planned one that's missing. Unless the area is just one device, parallel circuits or equipment at
  one junction, it only stands in if no other device between the same yards would do.
- If several junctions of one yard would do for a planned one, and the others stay unpaired, that
  isn't noted as a guess.
- Each of several parallel lines in the plan needs a circuit of its own.
- One device that's cut off by an open switch is a missing connection. Two or more that are cut off
  together are a piece of a split junction, unless they're all branches to the same junction, or are
  in a dead area. So is a row of lumped feeders behind one open switch, if the plan needs one of them.
- Where one end of a matched line accounts for both a split and a merge, the line is reported as on
  the wrong bus instead. The same goes for other matched devices.
- If a known terminal is cut off from the rest of its planned junction, the junction is split, even
  if nothing is attached to that terminal.
- Of the parts of an island that the other description divides, the one with the most planned
  junctions is the main grid, and the others are isolated areas.
- A planned junction with nothing attached is unpaired, unless a known match names it, or the
  switchyard has a terminal at its voltage that no switch could join to any device.
- A difference that only changes its form isn't gone. So a change isn't offered if it turns a
  disconnected line into one that's not found, or leaves one of that line's junctions unpaired. Nor
  is one that makes a like load the extra one instead, or leaves an extra device fed through a
  junction that's only in the switchyard.
- Several switches are only taken to be out of position if there are no more of them than the first
  pairing had differences.
- On a small grid with many differences, a run takes at most about three times as long as it would
  with no search for switches that are out of position, or one second if that's longer.
- Of like loads at one junction, the next run may name another as the extra one. That isn't a
  difference that the change adds. The same goes for generators and shunts.
- A junction with just two lines is a piece of a split junction, and no joint, if its yard lacks both
  of them. Lacking one is enough if the plan has no line between their far ends.
- Of the junctions between two segments with different known matches, the one that's no joint is a
  piece of a split junction, or else is in the yard where their planned lines meet. Failing those,
  it's the last, in the line's order.
- Several open switches in a row between two segments switch the line out, as one does. Where more
  than two loose ends face each other, or two do across an idle busbar of a paired yard, they're only
  one line if the plan needs it. A line that's open in several places has a detail for each.
- An extra line isn't gone while any of its segments is part of an extra line.
- If an extra load has no switch of its own, a like load's switch is only offered if the search finds
  it to be out of position.
- Each difference gets at most one explanation, even if other changes would do as well.
