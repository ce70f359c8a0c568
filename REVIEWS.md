# Reviews

## 2027-01-09, at commit 190fba5

Three bugs, all with `--segments`. I found none without it, and no panic.

**Tried,** on the built program:
- 10,000 drawn true plans of 2 to 200 substations, with several bus layouts, spare and parallel
  lines, and none, some or all names shared. Then each with 1 to 10 switches flipped.
- 70,000 tiny grids wired at random, 30,000 of them with random matches too. Each switch was flipped
  in turn to check rule 7, and each change offered was applied to check rule 3. The report with
  `--same-names` always equaled the one from copied matches.
- 12,500 rings, stars, trees and lattices of like buses. On 12,000 grids I settled each noted guess
  with a true match, and compared the pairing with the one that the grid was built from.
- Times on up to 4,000 substations, and with names that mislead.
- Empty and swapped files, pipes, a folder, odd voltages, and names with `#`, quotes, `\`, a leading
  `-` or Persian letters.

### Bug 1. With named lines, a sound line in segments gets three false differences

    # yard                    # plan
    terminal A 230            junction A 230
    terminal B 230            junction B 230
    terminal C 230            junction C 230
    terminal j 230            line AB A B
    terminal b2 230           line BC B C
    switch tie B b2 open      load x B
    load x B                  generator g A
    generator g A             load y C
    load y C                  shunt cap C
    line BC b2 C
    line seg j b2
    line AB A j

Run `gridmatch --segments --same-names yard plan`.

**Right:** 3 differences. B is split, its piece is isolated, and shunt `cap` isn't found. `j` has two
lines, nothing else and no counterpart, so it's a joint, and `AB + seg` is in place from A to `b2`, a
piece of B. README.md and the ticket say that a segment's name holds for its whole line. The program
gives that answer if the yard's three lines are listed in the opposite order, or if only the
terminals are matched.

**It did:** 6 differences. The other three are false, and each says that no switch change was found:

    2. Missing connection: line AB between A and B, disconnected
    4. Extra connection: line seg isn't in the plan
    6. Unpaired junction: j is only in the switchyard

NOTES.md has one junction be no joint between segments with different matches, but this report
already has `b2` as one. The shunt is only there so that one switch doesn't account for everything.

### Bug 2. A planned junction is paired with the open end of a spare line, and no guess is noted

    # yard                    # plan
    terminal a 230            junction A 230
    terminal b 230            junction B 230
    terminal bay 230          line L A B
    switch cb a bay open      load x A
    line L a b
    line spare b bay
    load x a

Run `gridmatch --segments yard plan`, with or without `--same-names`.

**Right:** B is `b`, and `spare` is out of service, as the program says without `--segments`, or with
the match `terminal b B`. At the least, B is noted as a guess. README.md says "If several along a
line would do, the guess is noted", and `b` and `bay` are in different yards.

**It did:** "No differences", with no note of a guess or of anything out of service. It pairs B with
`bay`, which is behind an open breaker in A's own yard, leaves `b` unpaired, and says:

    line L between A and B: L + spare

The same happens if the spare line leads to a third substation.

### Bug 3. `--same-names` turns 3 seconds into 2 minutes on a hub with one breaker open

This writes a hub with 990 lines, each of 1 to 3 segments, and each to a bus with a load:

    y, p = ["terminal h 230", "load H h"], ["junction H 230", "load H H"]
    for i in range(990):
        e = [f"h{i}"] + [f"j{i}.{j}" for j in range(i % 3)] + [f"b{i}"]
        y += [f"terminal {t} 230" for t in e] + [f"switch s{i} h h{i} closed", f"load D{i} b{i}"]
        y += [f"line L{i}{'x' * j} {e[j]} {e[j + 1]}" for j in range(len(e) - 1)]
        p += [f"junction B{i} 230", f"line L{i} H B{i}", f"load D{i} B{i}"]
    open("yard", "w").write("\n".join(y)); open("plan", "w").write("\n".join(p))

Run `gridmatch --segments --same-names --open s5 yard plan`.

**Right:** a few seconds. It takes 3.4 s without `--same-names`, and 1 s without `--open s5`. README.md
gives 1.3 s for a star of 2,000 like buses, and here the names leave nothing to guess.

**It did:** the right 2 differences, in 125 s. A like hub of 600 lines took 32 s. Few real grids have
such a hub, and meshed ones of 4,000 substations took under 2 s, so this comes last.

### For the owner to decide

1. **Names that are the same by accident.** If each file numbers its own lines and loads from 1,
   `--same-names` matches them all, and nothing warns of it. A true plan of 1,319 junctions went from
   "No differences" at once to 3,562 differences in 68 s. One of 3,934 had printed nothing when I
   stopped it at 200 s. Should there be a warning, or a limit on the differences that are explained?
2. **One namesake can't be left unmatched.** README.md's remedy is to give its right match. An extra
   load that happens to have a planned load's name has none. In a grid of two buses, that swapped
   the buses, and gave three false differences in place of the real one.
3. **Namesakes of different voltages pass in silence** (NOTES.md's open question). With A at 230 kV
   and B at 115 kV in the switchyard, and the other way round in the plan, it pairs A with B and says
   "No differences".
4. **Isolated pieces of a split junction go by the whole junction's name.** So a report can say "cut
   off in the switchyard, at A. Only the plan connects it to A." If two pieces are cut off, the same
   entry is listed and counted twice, and one may offer a change while the other says that none was
   found. That was in 25 of 8,000 fully named grids with two or three switches flipped.
5. **An unplanned bus with a generator and a load, behind an open switch, is "Out of service"** and no
   difference, though it could be a live island.
6. **With `--segments`, true plans can still get false differences,** as README.md warns. It happened
   in 7 of 12,000 regular grids of up to 60 junctions, and 9 of 500 with 150 to 600. Three of those
   had half their devices matched by name. All 16 had many buses with only lines.
7. **The order of the matches file can change the number of differences.** Reversing it did in 1 of
   20,000 tiny grids. README.md says that lines may be in any order.
