# gridmatch

Merges a switchyard's terminals into electrical junctions, pairs them with a planning model's, and
reports where the two differ, with the switches that account for each difference.

    stet build -o tmp/gridmatch
    tmp/gridmatch example/switchyard.txt example/plan.txt example/matches.txt

That prints [example/report.txt](example/report.txt), which begins:

    4 differences. Planned junctions paired: 4 of 4.

    1. Split junction: NORTH is in 2 pieces
       N.bus1 (230 kV) has generator hydro, line NS-1.
       N.bus2 (230 kV) has load town, line NS-2.
       To remove it: close N.coupler

`--open SWITCH` and `--close SWITCH` try a change without editing the file, and `--brief` leaves out
the table of junctions:

    tmp/gridmatch --brief --close N.coupler --close S.cb2 example/switchyard.txt example/plan.txt

It exits with 0 if the two agree, 1 if they differ, 2 for bad input and 3 if output was lost.

## The files

Each line is one thing, in any order. `#` begins a comment, and names are quoted as in a shell.
Voltages are in kV. Equipment is a `generator`, a `load` or a `shunt`.

| Switchyard | Plan | Known matches (optional) |
|-|-|-|
| `terminal NAME KV` | `junction NAME KV` | `terminal TERMINAL JUNCTION` |
| `switch NAME TERMINAL TERMINAL open` or `closed` | | |
| `line NAME TERMINAL TERMINAL` | `line NAME JUNCTION JUNCTION` | `line NAME PLAN_NAME` |
| `transformer`, as a line | the same | the same |
| `load NAME TERMINAL`, and other equipment | `load NAME JUNCTION` | `load NAME PLAN_NAME` |

Several terminals or devices may match the same thing in the plan. Apart from those matches, names
play no part in the pairing, even if they're equal.

## The differences

| It says | When |
|-|-|
| Split junction | A planned junction is several in the switchyard |
| Merged junctions | Several planned junctions are one in the switchyard |
| Missing connection | A planned device is switched out, is on another bus, or isn't there |
| Extra connection | A device is in service and isn't planned. A further parallel circuit doesn't count |
| Isolated area | One description connects an area to the rest, and the other doesn't |
| Unpaired junction | Nothing in the other description looks like it |

An explanation says what would make the descriptions agree, and lists any difference that it would
add. It isn't a switching order, since nothing here knows about power flows or interlocks.

The pairing is a heuristic. It spreads from the known matches by voltage, equipment and neighbors,
and notes where it had to guess. Where many neighboring junctions differ at once, it can pair the
wrong ones or miss an explanation. Another known match there is the remedy.

Each explanation costs one more comparison of the whole grid. On four cores, 4,700 junctions and
36,000 switches take 0.3 s, or 1.5 s with 50 differences. Ten times that grid, with 80 differences,
takes 30 s and 630 MB.

## How sure it is

**Proved:** two terminals share a junction exactly when closed switches connect them. Reading the
switches from the file, and printing the junctions, are only tested.

**Checked on every run,** with a proof that the check is made:
- Junctions at different voltages are never paired. The program would stop before it printed one.
- A switch change is offered only after the whole comparison has been run again with it, and the
  difference was gone. That a change is found when there is one is only tested.

**Only tested,** on examples, random small grids and one large made-up grid: that the right junctions
are paired, that known matches are followed, that parallel lines may be one, that a true plan has no
differences, and that no planned connection is missing when none is reported.
