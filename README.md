# gridmatch

Merges a switchyard's terminals into electrical junctions, pairs them with a planning model's, and
reports where the two differ, with the switches that account for each difference.

    stet build -o tmp/gridmatch
    tmp/gridmatch example/switchyard.txt example/plan.txt example/matches.txt

That prints [example/report.txt](example/report.txt), which begins:

    4 differences. Planned junctions paired: 4 of 4.

    1. Split junction: NORTH is in 2 pieces
       N.bus1 (230 kV) has generator hydro, line NS-1.
       N.bus2 (230 kV) has load town, line NS-2.
       To remove it: close N.coupler

`--open SWITCH` and `--close SWITCH` try a change without editing the file, and `--brief` leaves out
the table of junctions:

    tmp/gridmatch --brief --close N.coupler --close S.cb2 example/switchyard.txt example/plan.txt

`--same-names` [matches things that have the same name](#matching-by-name). `--lump KIND` and
`--segments` allow for a plan that's simpler still, as
[described below](#lumped-feeders-and-lines-in-segments).

It exits with 0 if the two agree, 1 if they differ, 2 for bad input and 3 if output was lost. A
closed pipe ends it with 141.

## The files

Each line is one thing, in any order. `#` begins a comment, and names are quoted as in a shell.
Lines end with LF or CR LF. Voltages are in kV. Equipment is a `generator`, a `load` or a `shunt`.

| Switchyard | Plan | Known matches (optional) |
|-|-|-|
| `terminal NAME KV` | `junction NAME KV` | `terminal TERMINAL JUNCTION` |
| `switch NAME TERMINAL TERMINAL open` or `closed` | | |
| `line NAME TERMINAL TERMINAL` | `line NAME JUNCTION JUNCTION` | `line NAME PLAN_NAME` |
| `transformer`, as a line | the same | the same |
| `load NAME TERMINAL`, and other equipment | `load NAME JUNCTION` | `load NAME PLAN_NAME` |

Several terminals or devices may match the same thing in the plan. Apart from those matches, names
play no part in the pairing, even if they're equal, unless you give `--same-names`.

### Matching by name

With `--same-names`, a terminal is matched to the planned junction of the same name, and a line,
transformer, generator, load or shunt to the plan's one with the same keyword and name. Names are
compared exactly, once their quotes are off, so `b` isn't `B`. The names of switches play no part.

These then serve as known matches. So they settle guesses, a named circuit or feeder that's switched
out is missing, and a segment's name holds for its whole line. The report's first line counts them:

    No differences. Planned junctions paired: 3 of 3. Matched by name: 2.

Apart from that count, the report is the one you'd get by adding them to the end of the matches file,
in the switchyard's order. The option works with or without that file, and with all the others.
- A terminal or device that the file matches keeps that match, and isn't counted. So if a name
  misleads, give its right match there.
- Two things of the same name and different voltages aren't matched or counted. The run goes on, and
  treats them as if their names differed.

## The differences

| It says | When |
|-|-|
| Split junction | A planned junction is several in the switchyard |
| Merged junctions | Several planned junctions are one in the switchyard |
| Missing connection | A planned device is switched out, is on another bus, or isn't there |
| Extra connection | A device is in service and isn't planned. A further parallel circuit doesn't count |
| Isolated area | One description connects an area to the rest, and the other doesn't |
| Unpaired junction | Nothing in the other description looks like it |

Where an isolated area's entry names a split junction, it says which pieces it means, as in
`A (piece a2)` or `A (pieces a2, a3)`.

A dead area is no difference. An area is all that closed switches, lines and transformers connect.
It's dead if only open switches tie it to the planned grid, the plan needs nothing in it, and no known
match names anything in it, as with a spare circuit and its reactor, or a generating unit that's off.
Its devices are noted under "Out of service, and not needed by the plan", and its junctions have `-`
in the table. **Such an area may really be a live island,** since nothing here knows about power.
An area that no switches could tie in isn't dead, and is compared like any other.

An explanation says what would make the descriptions agree, and lists any difference that it would
add or make worse. It isn't a switching order, since nothing here knows about power flows or
interlocks.

The pairing is a heuristic. It spreads from the known matches by voltage, equipment and neighbors,
and notes where it had to guess. Around each difference it then tries the other ways to pair up to
100 junctions, in case one of them has none. Where many neighboring junctions differ at once, a large
part of the grid has no known match, or open switches tie hundreds of like junctions together, it can
still pair the wrong ones or miss an explanation. Another known match there is the remedy.

Where twin substations are paired by a guess, one noted junction may stand for the neighbors that swap
with it, so those may be the other way round too, though they aren't noted.

If a wrong pairing puts a planned junction in a dead area, that area is taken as needed, and the part
that the plan really describes may be noted as out of service. A known match there is the remedy.

If a true plan is paired wrongly, and a harmless switch happens to set the pairing right, that switch
is offered for each of the false differences. A known match in each island is the remedy.

### Lumped feeders and lines in segments

With `--lump load`, one planned load may stand for a row of feeders. It also takes `generator` and
`shunt`, and can be repeated. Where the plan has that kind at a junction, further devices of that
kind are like parallel circuits: each planned one needs its own in service, and others that are out
are only noted, unless a known match names them. Where the plan has none, each is extra. If a
planned one is needed from a row that's behind one open switch, the row is a piece of a split junction.

With `--segments`, lines that run end to end through joints are one line, such as `line s1 + s2`. A
joint is a junction with two lines, nothing else, and no counterpart in the plan.
- A junction that the plan has is still paired. If several along a line would do, the guess is noted.
- A run of lines that ends where it began has no joints. Nor, then, has a line whose ends are merged,
  as by a closed coupler. Beside the merge, the report shows the planned line as missing, its first
  and last segments as extra connections, and each junction between segments as only in the
  switchyard. A segment with a known match is shown as disconnected, and not as extra. If opening the
  coupler leaves no differences, it's offered for all of them.
- An open switch between two segments switches the whole line out.
- A known match for any segment holds for the whole line. Segments that are matched to different
  lines aren't joined. Where two of them meet, the pairing starts from there, as from a known match.

With either option, a note before the table lists what's in place for each planned connection that
has a line in segments, or more devices than the plan has. `--brief` leaves it out.

    Taken as one:
      line AB between A and B: direct, s1 + s2
      loads L1, L2 at B: f1, f2, f3

The options leave the pairing less to go by, above all where planned junctions have only lines. Of
drawn true plans of 5,000 substations, about 2% had false differences. Of those of 600, with few
loops, many spare lines and half the substations bare, about 5% did. With a dozen breakers open in 60
substations, 3% to 6% of reports had a false or unexplained difference, against up to 2% for like
grids that need neither option. Another known match is the remedy.

### Switches that are out of position

If changing one switch would leave no differences, the junctions are paired as they would be with it
changed. The report then lists only the differences that it makes, and offers it alone for each. The
same goes for each of several switches in separate parts of a grid, within these limits:

| Planned junctions | One switch | Several, or one beside other differences |
|-|-|-|
| up to 100 | always found | looked for in each neighborhood, and then in the whole grid |
| up to 1,000 | looked for in the whole grid, among 16 suspects, and then in each neighborhood | looked for in each neighborhood |
| more | looked for in each neighborhood | the same |

A neighborhood is the junctions that don't fit and are next to one another, and up to two steps
around them, with at most 100 planned junctions in all. Its switches are found only if they leave no
difference there, and no two of them are at one junction. So a switch can be missed right beside a
difference that no switch accounts for, or if it has upset the pairing more widely than that. So can
several switches that only cut off an unplanned area between them.

**The search in neighborhoods gives up where there are many differences.** It counts its work, and
not the time, so the same files give the same report on any machine.
- It has 16 million steps divided by the number of differences in the first pairing, or by 8 if there
  are fewer. Trying a switch at a junction of 20 terminals takes about 200, so 40 differences leave
  about 2,000 tries, and 200 leave 400. Each junction of a neighborhood costs about one try as well.
- If it comes to more, as in a large grid, it has 6 steps for each terminal, and 24 for each end of a
  device.
- Each neighborhood has its own share, so a crowded one can't use up a quiet one's. Shares go by the
  square of the number of junctions that don't fit, counting up to 8. One that runs out gets a second
  go with what's left. None makes more than 40 tries a junction before it's widened.

Where it gives up, the first pairing stands, and its differences are explained as usual. So a switch
may only come to light once some other differences are mended. None of this limits the search of the
whole grid for one switch that accounts for everything.

The search can also miss two switches whose effects look like each other's opposite. And where either
of two switches would do, or the search only just gives up, the next run may read the area otherwise,
which shows as "That would add". Of drawn grids with a switch in each of two to four small areas, up
to 2% went wrong in these ways. With a switch in each of 10 to 25 areas, up to 15% did.

### Speed

Each explanation costs one more comparison of the whole grid, with its search. On four cores:

| Planned junctions | Switches | Differences | Time |
|-|-|-|-|
| 100, with three feeders for each load | 596 | 200 | 0.2 s |
| 150, in [100 substations](test/cases/100-substations) with such feeders | 2,739 | 180 | 0.4 s |
| 340, in 200 substations with such feeders | 5,400 | 410 | 2 s |
| 90, in 60 substations, with both options | 1,500 | 12 | 0.4 s |
| 4,700 | 36,000 | none | 0.2 s |
| 4,700 | 36,000 | 50 | 2 s |
| 7,800, in 5,000 substations, with both options | 120,000 | none | 1 s |
| 16,000 | 125,000 | 35 | 5 s |
| 46,000 | 360,000 | 60 | 31 s, and 800 MB |

Where thousands of junctions look just alike, time goes by the square of their number. A star of
2,000 like buses takes 1.3 s, and one of 10,000 takes over 20 s. So does one line in 10,000
segments, where 1,000 take 0.1 s. With every name matched, that star of 10,000 still takes 5 s.

Suspects are picked by counting the junctions that look alike in each description, and then by how
those are joined. If a difference shows in neither, as when a planned junction with nothing attached
looks like an idle busbar, or with the options when a line has too few joints or a junction too few
feeders, every harmless switch is a suspect. In a plan of up to 100 junctions each costs a
comparison, which comes to about a second for 3,000 of them.

## How sure it is

**Proved,** for every report and whichever junctions the heuristic pairs:
- Two terminals share a junction exactly when closed switches connect them.
- Each line of the matches file is kept, or the file is refused. A matched terminal is paired as you
  said. A matched device is between its match's junctions, or is reported as that missing connection.
- `--same-names` keeps the file's matches. It matches each other terminal or device to the plan's one
  of the same name, kind and voltages, and adds no other match. Its count is the number added.
- A circuit that runs between the same paired junctions as a planned line or transformer of its kind
  is never reported as an extra connection. Nor is equipment of a lumped kind, where the plan has
  that kind.
- No closed switches, lines or transformers connect a dead area to a paired junction.
- If there are no differences:
  - Each planned junction is paired with one junction of the switchyard, which it has to itself.
  - Every planned device is in the switchyard, at the junctions that its own are paired with. A
    matched one is the device that you named, and each of the others has a device of its own.
  - Each device at a paired junction is where the plan has one of its kind, or looks out of service.
    That means it's bypassed, is open between segments, or ends at an unpaired junction with an open
    switch. That nothing passes through that junction is only tested. So is finding a load, generator
    or shunt too many, at a junction where the plan has some of that kind.
- Each device that's taken as one with others is between its connection's junctions, isn't open
  between segments, and is listed once. That none is left out of the note is only tested.
- A comparison ends with exit code 0 only if there are no differences.
- Once the search of the whole grid has found one switch that accounts for everything, every
  difference is offered that switch alone, and a run with it changed has no differences. In a plan of
  up to 100 junctions, the search finds such a switch if one is on its list of suspects. That the
  list leaves none out is only tested.

Segments that the program has joined count here as one device. Which ones it joins is only tested, and
a segment that it fails to join can be reported as extra.

The claims are in [src/rules.stet](src/rules.stet), [src/differences.stet](src/differences.stet),
[src/matching.stet](src/matching.stet), [src/survey.stet](src/survey.stet),
[src/reading.stet](src/reading.stet), [src/namesakes.stet](src/namesakes.stet),
[src/diagnosis.stet](src/diagnosis.stet), [src/explanations.stet](src/explanations.stet) and
[src/main.stet](src/main.stet).

**Checked on every run,** with a proof that the check is made, and that passing it means this:
- Junctions at different voltages are never paired. The program would stop before it printed one.
- A line's segments are lines of the switchyard that run from one of its ends to the other, and no
  other device has an end where two of them meet. Closed switches connect them there, unless the line
  is taken as open. No segment is in two lines, or is also compared by itself
  ([src/wiring/checks.stet](src/wiring/checks.stet)).
- Apart from one switch that accounts for everything, a change is offered only if the whole comparison,
  run again with it, no longer lists the difference. This holds too ([src/removal.stet](src/removal.stet)):

  | For | After the change |
  |-|-|
  | a split junction | closed switches connect all its pieces |
  | merged junctions | each is paired, and shares no junction with another |
  | a missing connection | its devices are in place, but for as many as weren't found before |
  | an extra connection | none of its segments is in an extra line, and the planned junctions that it was on are still paired. If it's equipment that's now taken as planned, fewer of its kind are extra there. If it's now only at unpaired junctions that are listed, nothing connects it to those that it was on |
  | an area cut off in the switchyard | closed switches, lines and transformers connect it to the rest |
  | an area cut off in the plan | its junctions, as they're then paired, are apart from the one that the report named |
  | a junction that's only in the switchyard | none of its devices is still at such a junction |

**Where the proofs stop.** They start from the switchyard and the plan as they've been read, with
`--open` and `--close` applied, and from the matches file's lines as words. They end where the report
is put into words. They don't say that a reported difference is real, or that a run ends.

**Only tested,** on examples, random small grids and some large made-up ones:
- Reading the files, the options, and the report's text.
- That `--same-names` gives the same report as copying its matches into the file, and that a device's
  voltages are looked up rightly for it.
- That the right junctions are paired, and so that a true plan has no differences, even if it has
  parallel lines as one or leaves out what's switched out. Of 3,576 random grids in many islands,
  with few known matches or none, 12 still get a false difference. The smallest has 18 junctions.
- That a junction that's only in the switchyard is listed, and so is an isolated area, and that a
  connection that's reported missing isn't there.
- That a matched line on the wrong bus isn't taken for a split and a merge. It can still upset the
  pairing where the devices around it aren't matched, or beside a junction that has only lines.
- That every dead area is found, is noted and is in no difference, and that switches could tie it in.
- That the suspects include every switch that would leave no differences, that the differences listed
  are then that switch's own, and that several switches are found.
- Which junctions are joints, that they're all unpaired, and that open switches are all that's
  between the segments of a line that's taken as open.
- The time that a run takes, and that a switch in a quiet area is found though others are crowded.
- That a change is found when there is one, that its side effects are listed, and the notes on
  guesses and separate areas.
