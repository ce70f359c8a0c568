# gridmatch

A power grid's operators record every switch in it, while its planners work with a simpler model that
has none. gridmatch checks whether the two describe the same grid. It reports each place where they
differ, and where it can, it names the switches that account for the difference.

These words are used throughout:
- The **switchyard** is the operators' description of the whole grid, and the **plan** is the
  planners'.
- A **terminal** is a point in the switchyard where switches and devices are attached. A **device** is
  a line, a transformer, or a piece of **equipment**, which is a generator, a load or a shunt.
- A **junction**, or bus, is one electrical point. In the switchyard it's all the terminals that closed
  switches join, and it's called by the first of them in the file. The plan lists its junctions
  directly.
- A **yard** is all the terminals that switches could join if they were all closed. That's usually one
  voltage level of a substation.
- An **island** is all that closed switches, lines and transformers connect.
- A **known match** is your word that something in the switchyard is a certain thing in the plan.
  Starting from those, the program **pairs** each planned junction with one in the switchyard.

## Running it

From the project's folder, build the program and run it on the example's switchyard, plan and known
matches:

    stet build -o tmp/gridmatch
    tmp/gridmatch example/switchyard.txt example/plan.txt example/matches.txt

That prints [example/report.txt](example/report.txt), which begins:

    4 differences. Planned junctions paired: 4 of 4.

    1. Split junction: NORTH is in 2 pieces
       N.bus1 (230 kV) has generator hydro, line NS-1.
       N.bus2 (230 kV) has load town, line NS-2.
       To remove it: close N.coupler

The plan has one junction called NORTH, but in the switchyard the open switch N.coupler parts it in
two. After the differences come some notes, and a table that shows how every junction was paired.

You can try a change without editing the file, by giving `--open SWITCH` or `--close SWITCH`. The
option `--brief` leaves out the table.

    tmp/gridmatch --brief --close N.coupler --close S.cb2 example/switchyard.txt example/plan.txt

That leaves one difference, which no switch can remove:

    1 difference. Planned junctions paired: 4 of 4.

    1. Missing connection: shunt C1 at MILL, not found
       The switchyard has no such shunt.
       No switch change was found that removes it.

    Out of service, and not needed by the plan:
      shunt capacitor

The program exits with 0 if the two agree, 1 if they differ, 2 for bad input and 3 if output was lost.
A closed pipe ends it with 141.

The pairing is a heuristic, so a reported difference can be false. Read the [limits](#limits) before
you act on a report.

## The files

Each line describes one thing, and the lines may come in any order. A `#` begins a comment, and names
are quoted as in a shell. Lines end with LF or CR LF. Voltages are in kV.

| Switchyard | Plan | Known matches (optional) |
|-|-|-|
| `terminal NAME KV` | `junction NAME KV` | `terminal TERMINAL JUNCTION` |
| `switch NAME TERMINAL TERMINAL open` or `closed` | | |
| `line NAME TERMINAL TERMINAL` | `line NAME JUNCTION JUNCTION` | `line NAME PLAN_NAME` |
| `transformer`, as a line | the same | the same |
| `load NAME TERMINAL`, and so for `generator` and `shunt` | `load NAME JUNCTION` | `load NAME PLAN_NAME` |

Several terminals or devices may match the same thing in the plan. Apart from those matches, names
play no part in the pairing, even if they're equal, unless you give `--same-names`.

## The differences

| It says | When |
|-|-|
| Split junction | A planned junction is several in the switchyard |
| Merged junctions | Several planned junctions are one in the switchyard |
| Missing connection | A planned device is switched out, is on another bus, or isn't there |
| Extra connection | A device is in service and isn't planned. A further parallel circuit doesn't count |
| Isolated area | One description connects an area to the rest, and the other doesn't |
| Unpaired junction | Nothing in the other description looks like it |

Where an isolated area's entry names a split junction, it says which pieces it means, as in
`A (piece a2)` or `A (pieces a2, a3)`.

A **dead area** is no difference. It's an island that only open switches tie to the planned grid, in
which the plan needs nothing and no known match names anything. A spare circuit with its reactor is
one, and so is a generating unit that's off. Its devices are noted under "Out of service, and not
needed by the plan", and its junctions have `-` in the table. An island that no switches could tie in
isn't dead, and is compared like any other.

An explanation says which switches to change to remove a difference, and lists any difference that
the change would add or make worse.

The pairing spreads from the known matches by voltage, equipment and neighbors, and notes the
junctions where it chose among equals. Around each difference it then tries the other ways to pair up
to 100 junctions, in case one of them has none.

### Switches that are out of position

If changing one switch would leave no differences, the junctions are paired as they would be with it
changed. The report then lists only the differences that it makes, and offers it alone for each. The
same goes for each of several switches in separate parts of a grid. In a plan of up to 100 junctions,
one such switch is always found. Otherwise [the search can miss them](#switches-that-are-missed).

## Options

### Matching by name

With `--same-names`, a terminal is matched to the planned junction of the same name, and a line,
transformer, generator, load or shunt to the plan's one with the same keyword and name. Names are
compared exactly, once their quotes are off, so `b` isn't `B`. The names of switches play no part.

These then serve as known matches. So they settle guesses, a named circuit or feeder that's switched
out is missing, and a segment's name holds for its whole line. The report's first line counts them:

    No differences. Planned junctions paired: 3 of 3. Matched by name: 2.

Apart from that count, the report is the one you'd get by adding them to the end of the matches file,
in the switchyard's order. The option works with or without that file, and with all the others.
- A terminal or device that the file matches keeps that match, and isn't counted.
- Two things of the same name and different voltages aren't matched or counted. The run goes on, and
  treats them as if their names differed.

### Lumped feeders and lines in segments

With `--lump load`, one planned load may stand for a row of feeders. It also takes `generator` and
`shunt`, and can be repeated. Where the plan has that kind at a junction, further devices of that
kind are like parallel circuits: each planned one needs its own in service, and others that are out
are only noted, unless a known match names them. Where the plan has none, each is extra. If a
planned one is needed from a row that's behind one open switch, the row is a piece of a split junction.

With `--segments`, lines that run end to end through joints are one line, such as `line s1 + s2`. A
joint is a junction with two lines, nothing else, and no counterpart in the plan.
- A junction that the plan has is still paired. If several along a line would do, the guess is noted,
  except [at a spare line's open end](#wrong-pairings).
- A run of lines that ends where it began has no joints. Nor, then, has a line whose ends are merged,
  as by a closed coupler. Beside the merge, the report shows the planned line as missing, its first
  and last segments as extra connections, and each junction between segments as only in the
  switchyard. A segment with a known match is shown as disconnected, and not as extra. If opening the
  coupler leaves no differences, it's offered for all of them.
- An open switch between two segments switches the whole line out.
- A known match for any segment holds for the whole line. Segments that are matched to different
  lines aren't joined. Where two of them meet, the pairing starts from there, as from a known match.

With either option, a note before the table lists what's in place for each planned connection that
has a line in segments, or more devices than the plan has. `--brief` leaves it out.

    Taken as one:
      line AB between A and B: direct, s1 + s2
      loads L1, L2 at B: f1, f2, f3

## Limits

### Power flows

Nothing here knows about power flows or interlocks.
- **A dead area may really be a live island.** A known match for anything in it has it compared like
  the rest.
- **An explanation isn't a switching order.** It only says what would make the descriptions agree.

### Wrong pairings

A wrong pairing gives false differences, or hides an explanation. Unless an entry says otherwise, the
remedy is another known match at that place.
- **Little to go by.** The wrong junctions can be paired where many neighboring ones differ at once, a
  large part of the grid has no known match, or open switches tie hundreds of like junctions together.
  Of 3,576 random grids in many islands, with true plans and few known matches or none, 12 got a false
  difference. The smallest had 18 junctions.
- **A harmless switch is blamed.** If a true plan is paired wrongly, and some switch happens to set the
  pairing right, it's offered for each of the false differences. Give a known match in each island.
- **Twin substations.** Where they're paired by a guess, one noted junction may stand for the neighbors
  that swap with it. Those may be the other way round too, though they aren't noted.
- **Rows of like equipment.** A wind farm of 10 strings of 10 turbines, with two of them off, got 18 to
  58 differences in place of 4, in 13 of 40 runs. Matching each string's first line cured that.
- **A dead area is paired.** It's then taken as needed, and the part that the plan really describes may
  be noted as out of service.
- **A line that's open at both ends** can be blamed partly on a lone load beyond it. Match the buses at
  its two ends.
- **A matched line on the wrong bus** can upset the pairing where the devices around it aren't matched,
  or beside a junction that has only lines.
- **Names that are equal by accident** mislead `--same-names`, and nothing warns of it. A true plan of
  297 junctions got 630 differences. Give a misleading name its right match in the matches file. If it
  has none, there's no way to leave that one namesake unmatched, so rename it or leave the option out.
- **A spare line's open end.** With `--segments`, a planned junction that has only a line can be paired
  with the open end of a spare line, and no guess is noted. Match that junction.
- **`--lump` and `--segments` leave the pairing less to go by,** above all where planned junctions have
  only lines. Of drawn true plans of 5,000 substations, about 2% had false differences. Of those of
  600, with few loops, many spare lines and half the substations bare, about 5% did. With a dozen
  breakers open in 60 substations, 3% to 6% of reports had a false or unexplained difference, against
  up to 2% for like meshed grids that need neither option.

### Switches that are missed

How hard the program looks for switches that are out of position depends on the size of the plan.

| Planned junctions | One switch | Several, or one beside other differences |
|-|-|-|
| up to 100 | always found | looked for in each neighborhood, and then in the whole grid |
| up to 1,000 | looked for in the whole grid, among 16 suspects, and then in each neighborhood | looked for in each neighborhood |
| more | looked for in each neighborhood | the same |

A suspect is a switch that a quick count of the junctions that look alike doesn't rule out. A
neighborhood is the junctions that don't fit and are next to one another, and up to two steps around
them, with at most 100 planned junctions in all. Where the search finds nothing, the first pairing
stands, and its differences are explained as usual.
- **A neighborhood has to come out clean.** Its switches are found only if they leave no difference
  there, and no two of them are at one junction. So a switch can be missed right beside a difference
  that no switch accounts for, or if it has upset the pairing more widely than that. So can several
  switches that only cut off an unplanned area between them, or two whose effects look like each
  other's opposite.
- **The search in neighborhoods gives up where there are many differences.** Mend some of them and run
  again, since a switch may only come to light then. Each neighborhood has its own share of the work,
  so a crowded one can't use up a quiet one's. Work is counted in steps and not in time, so the report
  is the same on any machine. None of this limits the search of the whole grid for one switch.
- **The next run may read an area otherwise,** where either of two switches would do, or the search
  only just gives up. That shows as "That would add".

Of drawn meshed grids with a switch in each of two to four small areas, up to 2% went wrong in these
ways. With a switch in each of 10 to 25 areas, up to 15% did. Rows of like equipment do far worse, as
the wind farm above shows.

### Speed

Each explanation costs one more comparison of the whole grid, with its search. On four cores:

| Planned junctions | Switches | Differences | Time |
|-|-|-|-|
| 100, with three feeders for each load | 596 | 200 | 0.2 s |
| 150, in [100 substations](test/cases/100-substations) with such feeders | 2,739 | 180 | 0.4 s |
| 340, in 200 substations with such feeders | 5,400 | 410 | 2 s |
| 90, in 60 substations, with both options | 1,500 | 12 | 0.4 s |
| 4,700 | 36,000 | none | 0.2 s |
| 4,700 | 36,000 | 50 | 2 s |
| 7,800, in 5,000 substations, with both options | 120,000 | none | 1 s |
| 16,000 | 125,000 | 35 | 5 s |
| 46,000 | 360,000 | 60 | 31 s, and 800 MB |

These cases are slower:
- **Thousands of junctions that look just alike** take time by the square of their number. A star of
  2,000 like buses takes 1.3 s, and one of 10,000 takes over 20 s. So does one line in 10,000 segments,
  where 1,000 take 0.1 s. With every name matched, that star of 10,000 still takes 5 s.
- **A large hub with `--segments --same-names`.** One of 600 lines with a breaker open takes 16 s,
  against 0.6 s without the names. Leave `--same-names` out there.
- **A difference that doesn't show in how junctions look, or how they're joined,** makes every harmless
  switch a suspect. That happens when a planned junction with nothing attached looks like an idle
  busbar, or with `--segments` and `--lump` when a line has too few joints or a junction too few
  feeders. In a plan of up to 100 junctions each suspect costs a comparison, which comes to about a
  second for 3,000 of them.

## What is proved, and what is only tested

`stet prove` checks the proofs, and `stet test --scripts` runs the tests.

**These are proved** for every report, whichever junctions the heuristic pairs:
- Two terminals share a junction exactly when closed switches connect them.
- Each line of the matches file is kept, or the file is refused. A matched terminal is paired as you
  said. A matched device is between its match's junctions, or is reported as that missing connection.
- `--same-names` keeps the file's matches. It matches each other terminal or device to the plan's one
  of the same name, kind and voltages, and adds no other match. Its count is the number added.
- A circuit that runs between the same paired junctions as a planned line or transformer of its kind
  is never reported as an extra connection. Nor is equipment of a lumped kind, where the plan has
  that kind.
- No closed switches, lines or transformers connect a dead area to a paired junction.
- If there are no differences:
  - Each planned junction is paired with one junction of the switchyard, which it has to itself.
  - Every planned device is in the switchyard, at the junctions that its own are paired with. A
    matched one is the device that you named, and each of the others has a device of its own.
  - Each device at a paired junction is where the plan has one of its kind, or looks out of service.
    That means it's bypassed, is open between segments, or ends at an unpaired junction with an open
    switch. That nothing passes through that junction is only tested. So is finding a load, generator
    or shunt too many, at a junction where the plan has some of that kind.
- Each device that's taken as one with others is between its connection's junctions, isn't open
  between segments, and is listed once. That none is left out of the note is only tested.
- A comparison ends with exit code 0 only if there are no differences.
- Once the search of the whole grid has found one switch that accounts for everything, every
  difference is offered that switch alone, and a run with it changed has no differences. In a plan of
  up to 100 junctions, the search finds such a switch if one is on its list of suspects. That the
  list leaves none out is only tested.

Segments that the program has joined count here as one device. Which ones it joins is only tested, and
a segment that it fails to join can be reported as extra.

The claims are in [src/rules.stet](src/rules.stet), [src/differences.stet](src/differences.stet),
[src/matching.stet](src/matching.stet), [src/survey.stet](src/survey.stet),
[src/reading.stet](src/reading.stet), [src/namesakes.stet](src/namesakes.stet),
[src/dead_areas.stet](src/dead_areas.stet), [src/diagnosis.stet](src/diagnosis.stet),
[src/explanations.stet](src/explanations.stet) and [src/main.stet](src/main.stet).

**These are checked on every run.** It's proved that the check is made, and that passing it means this:
- Junctions at different voltages are never paired. The program would stop before it printed one.
- A line's segments are lines of the switchyard that run from one of its ends to the other, and no
  other device has an end where two of them meet. Closed switches connect them there, unless the line
  is taken as open. No segment is in two lines, or is also compared by itself
  ([src/wiring/checks.stet](src/wiring/checks.stet)).
- Apart from one switch that accounts for everything, a change is offered only if the whole comparison,
  run again with it, no longer lists the difference. This holds too ([src/removal.stet](src/removal.stet)):

  | For | After the change |
  |-|-|
  | a split junction | closed switches connect all its pieces |
  | merged junctions | each is paired, and shares no junction with another |
  | a missing connection | its devices are in place, but for as many as weren't found before |
  | an extra connection | none of its segments is in an extra line, and the planned junctions that it was on are still paired. If it's equipment that's now taken as planned, fewer of its kind are extra there. If it's now only at unpaired junctions that are listed, nothing connects it to those that it was on |
  | an area cut off in the switchyard | closed switches, lines and transformers connect it to the rest |
  | an area cut off in the plan | its junctions, as they're then paired, are apart from the one that the report named |
  | a junction that's only in the switchyard | none of its devices is still at such a junction |

**The proofs cover only part of a run.** They start from the switchyard and the plan as they've been
read, with `--open` and `--close` applied, and from the matches file's lines as words. They end where
the report is put into words. They don't say that a reported difference is real, or that a run ends.

**These are only tested,** on examples, random small grids and some large made-up ones, and within the
[limits](#limits) above:
- The files and the options are read rightly, and the report's text says what was found.
- `--same-names` gives the same report as copying its matches into the file, and a device's voltages
  are looked up rightly for it.
- The right junctions are paired, so a true plan has no differences, even if it has parallel lines as
  one or leaves out what's switched out.
- A junction that's only in the switchyard is listed, and so is an isolated area. A connection that's
  reported missing isn't there.
- A matched line on the wrong bus isn't taken for a split and a merge.
- Every dead area is found, is noted and is in no difference, and switches could tie it in.
- The suspects include every switch that would leave no differences, and the differences listed are
  then that switch's own. Several switches are found too, and so is one in a quiet area though others
  are crowded.
- The right junctions are taken as joints, and they're all unpaired. Open switches are all that's
  between the segments of a line that's taken as open.
- A change is found when there is one, and its side effects are listed.
- Guesses are noted, and so are areas that are apart in both descriptions.
- A run on a large or crowded grid doesn't take too long.
