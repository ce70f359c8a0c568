# Reviews

## 2027-01-09, at commit 190fba5

Three bugs, all with `--segments`. I found none without it, and no panic.

**Tried,** on the built program:
- 10,000 drawn true plans of 2 to 200 substations, with several bus layouts, spare and parallel
  lines, and none, some or all names shared. Then each with 1 to 10 switches flipped.
- 70,000 tiny grids wired at random, 30,000 of them with random matches too. Each switch was flipped
  in turn to check rule 7, and each change offered was applied to check rule 3. The report with
  `--same-names` always equaled the one from copied matches.
- 12,500 rings, stars, trees and lattices of like buses. On 12,000 grids I settled each noted guess
  with a true match, and compared the pairing with the one that the grid was built from.
- Times on up to 4,000 substations, and with names that mislead.
- Empty and swapped files, pipes, a folder, odd voltages, and names with `#`, quotes, `\`, a leading
  `-` or Persian letters.

### Bug 1. With named lines, a sound line in segments gets three false differences

    # yard                    # plan
    terminal A 230            junction A 230
    terminal B 230            junction B 230
    terminal C 230            junction C 230
    terminal j 230            line AB A B
    terminal b2 230           line BC B C
    switch tie B b2 open      load x B
    load x B                  generator g A
    generator g A             load y C
    load y C                  shunt cap C
    line BC b2 C
    line seg j b2
    line AB A j

Run `gridmatch --segments --same-names yard plan`.

**Right:** 3 differences. B is split, its piece is isolated, and shunt `cap` isn't found. `j` has two
lines, nothing else and no counterpart, so it's a joint, and `AB + seg` is in place from A to `b2`, a
piece of B. README.md and the ticket say that a segment's name holds for its whole line. The program
gives that answer if the yard's three lines are listed in the opposite order, or if only the
terminals are matched.

**It did:** 6 differences. The other three are false, and each says that no switch change was found:

    2. Missing connection: line AB between A and B, disconnected
    4. Extra connection: line seg isn't in the plan
    6. Unpaired junction: j is only in the switchyard

NOTES.md has one junction be no joint between segments with different matches, but this report
already has `b2` as one. The shunt is only there so that one switch doesn't account for everything.

### Bug 2. A planned junction is paired with the open end of a spare line, and no guess is noted

    # yard                    # plan
    terminal a 230            junction A 230
    terminal b 230            junction B 230
    terminal bay 230          line L A B
    switch cb a bay open      load x A
    line L a b
    line spare b bay
    load x a

Run `gridmatch --segments yard plan`, with or without `--same-names`.

**Right:** B is `b`, and `spare` is out of service, as the program says without `--segments`, or with
the match `terminal b B`. At the least, B is noted as a guess. README.md says "If several along a
line would do, the guess is noted", and `b` and `bay` are in different yards.

**It did:** "No differences", with no note of a guess or of anything out of service. It pairs B with
`bay`, which is behind an open breaker in A's own yard, leaves `b` unpaired, and says:

    line L between A and B: L + spare

The same happens if the spare line leads to a third substation.

### Bug 3. `--same-names` turns 3 seconds into 2 minutes on a hub with one breaker open

This writes a hub with 990 lines, each of 1 to 3 segments, and each to a bus with a load:

    y, p = ["terminal h 230", "load H h"], ["junction H 230", "load H H"]
    for i in range(990):
        e = [f"h{i}"] + [f"j{i}.{j}" for j in range(i % 3)] + [f"b{i}"]
        y += [f"terminal {t} 230" for t in e] + [f"switch s{i} h h{i} closed", f"load D{i} b{i}"]
        y += [f"line L{i}{'x' * j} {e[j]} {e[j + 1]}" for j in range(len(e) - 1)]
        p += [f"junction B{i} 230", f"line L{i} H B{i}", f"load D{i} B{i}"]
    open("yard", "w").write("\n".join(y)); open("plan", "w").write("\n".join(p))

Run `gridmatch --segments --same-names --open s5 yard plan`.

**Right:** a few seconds. It takes 3.4 s without `--same-names`, and 1 s without `--open s5`. README.md
gives 1.3 s for a star of 2,000 like buses, and here the names leave nothing to guess.

**It did:** the right 2 differences, in 125 s. A like hub of 600 lines took 32 s. Few real grids have
such a hub, and meshed ones of 4,000 substations took under 2 s, so this comes last.

### For the owner to decide

1. **Names that are the same by accident.** If each file numbers its own lines and loads from 1,
   `--same-names` matches them all, and nothing warns of it. A true plan of 1,319 junctions went from
   "No differences" at once to 3,562 differences in 68 s. One of 3,934 had printed nothing when I
   stopped it at 200 s. Should there be a warning, or a limit on the differences that are explained?
2. **One namesake can't be left unmatched.** README.md's remedy is to give its right match. An extra
   load that happens to have a planned load's name has none. In a grid of two buses, that swapped
   the buses, and gave three false differences in place of the real one.
3. **Namesakes of different voltages pass in silence** (NOTES.md's open question). With A at 230 kV
   and B at 115 kV in the switchyard, and the other way round in the plan, it pairs A with B and says
   "No differences".
4. **Isolated pieces of a split junction go by the whole junction's name.** So a report can say "cut
   off in the switchyard, at A. Only the plan connects it to A." If two pieces are cut off, the same
   entry is listed and counted twice, and one may offer a change while the other says that none was
   found. That was in 25 of 8,000 fully named grids with two or three switches flipped.
5. **An unplanned bus with a generator and a load, behind an open switch, is "Out of service"** and no
   difference, though it could be a live island.
6. **With `--segments`, true plans can still get false differences,** as README.md warns. It happened
   in 7 of 12,000 regular grids of up to 60 junctions, and 9 of 500 with 150 to 600. Three of those
   had half their devices matched by name. All 16 had many buses with only lines.
7. **The order of the matches file can change the number of differences.** Reversing it did in 1 of
   20,000 tiny grids. README.md says that lines may be in any order.

## 2027-01-09, second review, at commit ae42b36

Three more bugs, and two of them need no `--segments`. No panic, and no offered change that left its
difference listed. The three bugs above are still open.

**Tried,** on the built program. The last review mostly flipped switches under true plans, so I tried
plans that are wrong, and outages that open several switches:
- Over 40,000 runs on grids of 3 to 1,000 substations whose plan has one mistake: a line that ends at
  the wrong bus, a device moved, added or left out, or a new substation cut into a line.
- 25,000 runs with a line or transformer open at both ends, in single, double and ring buses. Another
  10,000 had one switch flipped, half of them with `--lump`, and every difference was explained.
- 20,000 small grids with up to three switches flipped, most with a mistake too. I applied each
  offered change, and compared the new report with "That would add". The new entries that it left out
  were all isolated areas or extra connections. In those I read, an area had been regrouped or a like
  load was named instead.
- Line reactors, generating units, three-winding transformers, wind farms and long radial feeders.
- A plan that covers a small part of the switchyard, and the reverse. Every switch inverted, `--lump`
  forgotten, 1,500 feeders on a bus, and 200 junctions merged or split. The slowest took 14 s.
- The same report on 1, 2 and 4 cores. A full disk, a closed output, Latin-1 and apostrophes.

### Bug 1. A spare circuit with a reactor, open at both ends, splits its junction

    # yard                    # plan
    terminal a 230            junction A 230
    terminal b 230            junction B 230
    terminal a2 230           line L A B
    terminal b2 230           generator g A
    switch ca a a2 open       load x B
    switch cb b b2 open
    line L1 a b
    line L2 a2 b2
    shunt r a2
    generator g a
    load x b

Run `gridmatch yard plan`. Matching `a` and `b` changes nothing.

**Right:** "No differences", with `L2` and `r` noted as out of service. Both are dead, and the plan
needs neither. README.md says that a true plan has no differences though it "leaves out what's
switched out", and that an extra connection is a device that's "in service". Without `shunt r`, the
program says "No differences".

**It did:** 3 differences, and exit code 1:

    1. Split junction: A is in 2 pieces                   To remove it: close ca
    2. Extra connection: shunt r isn't in the plan        It's at A.
    3. Isolated area: cut off in the switchyard, at A     To remove it: close ca

So it offers to energize a line that the same report lists as "Out of service, and not needed by the
plan". With a reactor at each end there are 5, and the line isn't noted as out. It gave 3 on all of
1,000 drawn grids, with any of ten mixes of options and matches. NOTES.md calls two devices that are
cut off together a piece of a split junction, but also says that what's switched out and not needed
is no difference. Neither makes a dead reactor an extra connection.

### Bug 2. A line that the plan ends at the wrong bus shows as a merge of two substations

    # yard                    # plan
    terminal a 230            junction A 230
    terminal b 230            junction B 230
    terminal c 230            junction C 230
    line L1 a b               line L1 A C
    line L2 b c               line L2 B C
    generator g a             generator g A
    load x b                  load x B
    shunt s c                 shunt s C

Run `gridmatch --same-names yard plan`. All five devices are matched by name.

**Right:** one missing connection, as `L1` "is on B instead of C". The load says that `b` is B, and the
shunt that `c` is C. That's the report once `b` and `c` are matched too.

**It did:** two false differences, and no guess is noted. Neither says that `L1` is out of place:

    1. Split junction: C is in 2 pieces
    2. Merged junctions: B, C are one in the switchyard

The switchyard has no switch at all, and `b` and `c` are the two ends of a line. All 60 orders of the
lines that I tried gave two differences. Where there are breakers, it can offer to open a sound one to
undo the merge. With every device named and one line's end moved to the next substation, 6 of 785
drawn grids had a false split or merge. With `--segments --lump load`, 66 of 787 did, in grids of
up to 40 substations.

### Bug 3. With `--segments`, two true matches make four false differences of one line's outage

    # yard                    # plan                # matches
    terminal a 230            junction A 230        terminal a A
    terminal b 230            junction B 230        terminal d D
    terminal c 230            junction C 230
    terminal d 230            junction D 230
    terminal c2 230           line AB A B
    terminal d2 230           line BC B C
    switch cc c c2 open       line CD1 C D
    switch cd d d2 open       line CD2 C D
    line AB a b               generator g A
    line BC b c               load x D
    line CD1 c d
    line CD2 c2 d2
    generator g a
    load x d

Run `gridmatch --segments --same-names yard plan matches`.

**Right:** one difference, that `CD2` is disconnected. `b` is B, as the only junction with both of the
named lines `AB` and `BC`. That's the report if either option or either match is left out. README.md
gives another known match as the remedy for a wrong pairing, and here it's the cause.

**It did:** 5 differences. It pairs B with `d2`, the dead end of `CD2` in D's yard, notes no guess, and
adds these, each with no switch change found:

    1. Missing connection: line AB between A and B, disconnected
    2. Missing connection: line BC between B and C, disconnected
    4. Isolated area: cut off in the switchyard, at B
    5. Unpaired junction: b is only in the switchyard

It can happen with no matches file too. With every device named and one branch open at both ends, 28
of 3,000 drawn grids had a false split, merge, extra connection or unpaired junction with
`--segments`, and none did without it. None had a line in segments. In some, a planned junction and
its own junction are both listed as unpaired, with the same two named lines. This may be related to
the last review's bug 2, which had no named line to go by.

### For the owner to decide

1. **A generating unit that's off is a difference, if its breaker is on the grid side of its
   transformer** and the plan leaves the unit out. The transformer is noted as out of service, but the
   generator's bus is "only in the switchyard", and the exit code is 1. A three-winding transformer
   that's out gives three such entries. Should a dead area that the plan leaves out be only a note?
2. **A radial line that's open at both ends is blamed partly on the load,** if the far bus has just
   one. The planned junction is paired with the line's dead end, and the load is "cut off". The
   isolated area is then offered only the near breaker, which leaves the bus and its load dead. No
   entry offers both breakers. With every device named and no terminal matched, 15% of drawn outages
   had no entry whose change restored the grid. With every bus matched, all had one.
3. **One mistake in the plan can upset the whole pairing,** as README.md warns for grids with no known
   match. One new substation gave more than 8 differences, in place of about 4, in 4% of grids. The
   worst had 218, in 200 substations. One line with a wrong end gave 96. With a fifth of the junctions
   matched, in up to 40 substations, the most was 11. Should a report say that it doubts its pairing?
4. **Wind farms do far worse than README.md's "up to 2%"** for a few switches in separate areas. I
   used 10 like strings of 10 turbines, each with a transformer and a generator, so 201 planned
   junctions. With two turbines' switches open, about half of the reports had 21 to 58 differences in
   place of 4. With 30 strings of 20, one open switch gave up to 98 in place of 2. Matching the
   collector bus doesn't help. Matching the first line of each string does.
5. **An outage takes two switches, so rule 7 doesn't cover it,** even in a tiny grid. In a triangle
   with one bus matched, a generator there and one of its lines open at both ends, 23 of 60 orders of
   the files' lines gave 3 differences in place of 1. In the one I read, none was offered the two
   breakers, though a guess was noted.
