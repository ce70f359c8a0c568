# gridmatch

Merges a switchyard's terminals into electrical junctions, pairs them with a planning model's, and
reports where the two differ, with the switches that account for each difference.

    stet build -o tmp/gridmatch
    tmp/gridmatch example/switchyard.txt example/plan.txt example/matches.txt

That prints [example/report.txt](example/report.txt), which begins:

    4 differences. Planned junctions paired: 4 of 4.

    1. Split junction: NORTH is in 2 pieces
       N.bus1 (230 kV) has generator hydro, line NS-1.
       N.bus2 (230 kV) has load town, line NS-2.
       To remove it: close N.coupler

`--open SWITCH` and `--close SWITCH` try a change without editing the file, and `--brief` leaves out
the table of junctions:

    tmp/gridmatch --brief --close N.coupler --close S.cb2 example/switchyard.txt example/plan.txt

It exits with 0 if the two agree, 1 if they differ, 2 for bad input and 3 if output was lost.

## The files

Each line is one thing, in any order. `#` begins a comment, and names are quoted as in a shell.
Voltages are in kV. Equipment is a `generator`, a `load` or a `shunt`.

| Switchyard | Plan | Known matches (optional) |
|-|-|-|
| `terminal NAME KV` | `junction NAME KV` | `terminal TERMINAL JUNCTION` |
| `switch NAME TERMINAL TERMINAL open` or `closed` | | |
| `line NAME TERMINAL TERMINAL` | `line NAME JUNCTION JUNCTION` | `line NAME PLAN_NAME` |
| `transformer`, as a line | the same | the same |
| `load NAME TERMINAL`, and other equipment | `load NAME JUNCTION` | `load NAME PLAN_NAME` |

Several terminals or devices may match the same thing in the plan. Apart from those matches, names
play no part in the pairing, even if they're equal.

## The differences

| It says | When |
|-|-|
| Split junction | A planned junction is several in the switchyard |
| Merged junctions | Several planned junctions are one in the switchyard |
| Missing connection | A planned device is switched out, is on another bus, or isn't there |
| Extra connection | A device is in service and isn't planned. A further parallel circuit doesn't count |
| Isolated area | One description connects an area to the rest, and the other doesn't |
| Unpaired junction | Nothing in the other description looks like it |

An explanation says what would make the descriptions agree, and lists any difference that it would
add. It isn't a switching order, since nothing here knows about power flows or interlocks.

The pairing is a heuristic. It spreads from the known matches by voltage, equipment and neighbors,
and notes where it had to guess. Around each difference it then tries the other ways to pair up to
64 junctions, in case one of them has none. Where many neighboring junctions differ at once, or a
large part of the grid has no known match, it can still pair the wrong ones or miss an explanation.
It can also miss that two buses are merged. Another known match there is the remedy.

Each explanation costs one more comparison of the whole grid. On four cores, 4,700 junctions and
36,000 switches take 0.3 s, or 1.7 s with 50 differences. Ten times that grid, with 80 differences,
takes 33 s and 650 MB.

## How sure it is

**Proved,** for every report and whichever junctions the heuristic pairs:
- Two terminals share a junction exactly when closed switches connect them.
- Each line of the matches file is kept, or the file is refused. A matched terminal is paired as you
  said. A matched device is between its match's junctions, or is reported as that missing connection.
- A circuit that runs between the same paired junctions as a planned line or transformer of its kind
  is never reported as an extra connection.
- If there are no differences, junctions are paired one to one, and every planned device is in the
  switchyard between the right ones. A matched one is the device that you named, and each of the
  others has a device of its own. A comparison ends with exit code 0 only if there are none.

The claims are in [src/rules.stet](src/rules.stet), [src/survey.stet](src/survey.stet) and
[src/reading.stet](src/reading.stet).

**Checked on every run,** with a proof that the check is made, and that passing it means this:
- Junctions at different voltages are never paired. The program would stop before it printed one.
- A switch change is offered only after the whole comparison has been run again with it, and no
  longer lists the difference. What's more ([src/removal.stet](src/removal.stet)):

  | For | After the change |
  |-|-|
  | a split junction | closed switches connect all its pieces |
  | merged junctions | each is paired, and shares no junction with another |
  | a missing connection | its devices are in place, but for as many as weren't found before |
  | an extra connection | the planned junctions that it was on are still paired |
  | an area cut off in the switchyard | switches and branches connect it to the rest |
  | an area cut off in the plan | its junctions, as they're then paired, are apart from the one that the report named |

**Where the proofs stop.** They start from the switchyard and the plan as they've been read, with
`--open` and `--close` applied, and from the matches file's lines as words. They end where the report
is put into words. They don't say that a reported difference is real, or that a run ends.

**Only tested,** on examples, random small grids and eight large made-up ones:
- Reading the files, the options, and the report's text.
- That the right junctions are paired, and so that a true plan has no differences, even if it has
  parallel lines as one or leaves out what's switched out. That held for all the random grids of up to
  20 junctions that were tried. Of random grids of 150 junctions, in many islands and with few known
  matches or none, a few in a hundred still get a false difference.
- That a change is found when there is one, and that its side effects are listed.
