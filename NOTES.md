# Notes

## Open questions about the spec
None.

## Rules that must always hold
These hold with any options.

1. Two terminals share a junction exactly when closed switches connect them.
2. Junctions at different voltages are never paired.
3. If I make the switch change that's offered for a difference and run the command again, that
   difference is gone.
4. A match that I supplied is followed or refused, even where ignoring it would leave fewer
   differences.
5. Parallel lines that the plan has as one line aren't a difference.
6. I'm never told that the models agree when a planned connection isn't there.
7. On a grid of up to 100 planned junctions, if one `--open` or `--close` would give "No
   differences", then every difference that I'm shown is offered one switch that does just that.
8. The same files give the same report, on any machine.
9. Every device that's taken as one with others is listed once, and really is where the plan says. A
   line's segments run unbroken between its two junctions, with nothing tapped off.
10. With `--same-names`, apart from the count, the report is just what I'd get by adding the counted
    matches to my matches file.
11. An area that's switched out, and that neither the plan nor a known match needs, is never a
    difference.

## Other rules
These are the ones that neither SPEC.md nor README.md gives.

### Input
- A voltage is above 0, and has at most three decimal places. Two have to be equal to be paired, and
  not just close.
- A switch or a line between two voltages is refused, and so is one with both ends at one point, or
  a known match between different voltages.
- A name has no control characters, and has to be unique only among things of the same keyword in one
  file. It's printed in quotes if it needs them in the files.
- With `--same-names`, a thing in the plan that the matches file names is still matched by its
  namesake as well.

### Devices
- Each of several parallel lines in the plan needs a circuit of its own. Where the plan has two
  circuits as one, it's no difference if one is out, unless a known match names that circuit.
  Transformers count as lines.
- Loads, generators and shunts are one for one, unless known matches say otherwise or their kind is
  lumped.
- A device that's switched out or bypassed, and that the plan doesn't need, is noted and is no
  difference.
- Where one end of a matched device accounts for both a split and a merge, the device is reported as
  on the wrong bus instead.

### Junctions
- One device that's cut off by an open switch is a missing connection. Two or more that are cut off
  together are a piece of a split junction, unless they're all branches to the same junction, or are
  in a dead area. A known terminal that's cut off is a piece too, even if nothing is attached to it.
- A planned junction with nothing attached is unpaired, unless a known match names it, or the
  switchyard has a terminal at its voltage that no switch could join to any device.
- If several junctions of one yard would do for a planned one, and the others stay unpaired, that
  isn't noted as a guess.

### Islands
- Of the parts of an island that the other description divides, the one with the most planned
  junctions is the main grid, and the others are isolated areas. An area that both descriptions
  isolate is only noted.
- The plan needs an island if a planned junction is paired in it, or one of its devices stands in for
  a planned one that's missing. Unless the island is just one device, parallel circuits or equipment
  at one junction, it only stands in if no other device between the same yards would do.
- A dead area may be tied to the planned grid by way of idle busbars or other dead areas.

### Lines in segments
- A junction with just two lines is no joint in two further cases. It's a piece of a split junction if
  its yard lacks both lines, or lacks one and the plan has no line between their far ends. And one of
  the junctions between two segments with different known matches parts them: such a piece, or else
  one in the yard where their planned lines meet, or else the last in the line's order.
- Several open switches in a row between two segments switch the line out, as one does. Where more
  than two loose ends face each other, or two do across an idle busbar of a paired yard, they're only
  one line if the plan needs it. A line that's open in several places has a detail for each.

### Explanations
- Each difference gets at most one explanation, even if other changes would do as well.
- A difference that only changes its form isn't gone. So a change isn't offered if it turns a
  disconnected line into one that's not found, or leaves one of that line's junctions unpaired.
- Of like loads at one junction, the next run may name another as the extra one. That isn't a
  difference that the change adds. If the extra one has no switch of its own, a like load's switch is
  only offered if the search finds it to be out of position. The same goes for generators and shunts.
- Several switches are only taken to be out of position if there are no more of them than the first
  pairing had differences.
- On a small grid with many differences, a run takes at most about three times as long as it would
  with no search for switches that are out of position, or one second if that's longer.
