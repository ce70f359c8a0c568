// Sorts switches by what flipping each would do. A junction may have thousands, and most of them
// cut off nothing, or the same as another does.
part of switchboard

// What's on one side of a switch. Equipment is only counted. Branches and known matches are marked,
// and since two sides in one junction are nested or apart, the first mark and the count name them.
type Side { equipment: KindCounts = zero_counts, mark_count: Int = 0, first_mark: Size? = none }

type Effect = joins(Size, Size) | cuts_off(junction: Size, Side)

// Groups the switches whose flips would leave the same junctions but for the devices' names, in the
// order of each group's first. Those that would neither join nor part any junction are left out.
pub fn Switchboard.group_by_effect(self, switches: [Size]) -> List<List<Size>> {
  var groups = Map<Effect, List<Size>>(), cuts = Map<Size, Map<Size, Side>>()
  for switch in switches {
    ends = @junctions_at(switch)
    effect: Effect = match ends {
      [a, b] => :joins(min(a, b), max(a, b))
      else => {
        sides = cuts.get_or_insert_by(ends[0], () => @cuts_in(ends[0]))
        :cuts_off(ends[0], sides.get(switch) else continue)
      }
    }

    groups.get_or_insert(effect, []).push(switch)
  }

  groups.values()
}

// For each switch whose opening would part a junction, the side that's away from its first
// terminal.
fn Switchboard.cuts_in(self, junction: Size) -> Map<Size, Side> {
  forest = depth_first.search([junction], (terminal, add) => {
    for switch in @switches_at[terminal] { add(switch, @across(switch, terminal) else continue) }
  })

  var sides = List.filled(forest.visits.size, Side {})
  for attachment in @junctions.attachments[junction] {
    number = forest.numbers[attachment.point]
    if attachment.far is none and not @survey.inputs.known.devices.has(attachment.device) {
      sides[number].equipment[Int(attachment.kind)] += 1
    } else {
      sides[number].add(Side { mark_count: 1, first_mark: number })
    }
  }

  var cuts = Map<Size, Side>()
  for number, visit in reverse forest.visits {
    switch = visit.edge else continue
    var side = sides[number]
    if @survey.inputs.known.terminals.has(visit.node) {
      side.add(Side { mark_count: 1, first_mark: number })
    }

    if forest.hangs_by_edge(number) { cuts[switch] = side }
    sides[visit.parent].add(side)
  }

  cuts
}

fn Side.add(edit self, other: Side) {
  for kind, count in other.equipment { @equipment[kind] += count }
  @mark_count += other.mark_count
  if other.first_mark is some(mark) { @first_mark = min(mark, @first_mark else mark) }
}
