# Notes

## Open questions about the spec
- **Must voltages be equal, or only close?** Some planners write 220 kV where operators write 230.
  Today they have to be equal, since the spec says that different voltages are never paired.
- **Is it a difference when one of two parallel lines is out, and the plan has them as one?** Today
  it isn't, since the plan doesn't say how many circuits its line stands for. It is one if the known
  matches name that circuit.
- **May several loads or generators be modeled as one?** The spec allows that only for lines. Today
  transformers count as lines, and other equipment is one for one unless known matches say otherwise.

## Rules that must always hold
1. Two terminals share a junction exactly when closed switches connect them.
2. Junctions at different voltages are never paired.
3. If I make the switch change that's offered for a difference and run the command again, that
   difference is gone.
4. A match that I supplied is followed or refused, and never ignored.
5. Parallel lines that the plan has as one line aren't a difference.
6. I'm never told that the models agree when a planned connection isn't there.
