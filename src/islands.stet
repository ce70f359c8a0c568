// Finds the parts of the grid that one description connects and the other doesn't. An island is all
// that closed switches and branches connect.
import ./grid { Model }
import ./groups { Link }
import ./matching { Matching }
import ./survey { Survey }

// Each terminal's island, and each planned junction's.
pub data Islands { actual: List<Size>, planned: List<Size> }

// The links that make an island: these switches, and then every branch.
pub spec fn conductors(positions: [Link], model: Model) -> [Link] {
  positions + model.devices
    .filter(device => device.ends.size == 2)
    .map(device => Link { from: device.ends[0], to: device.ends[1] })
}

// Whether two terminals have the same number exactly when closed switches and branches connect
// them.
pub spec fn are_islands(numbers: [Size], positions: [Link], model: Model) -> Bool {
  numbers.size == model.points.size and every a, ours in numbers {
    every b, theirs in numbers {
      (ours == theirs) == groups.is_connected(conductors(positions, model), a, b)
    }
  }
}

pub fn Islands.new(survey: Survey) -> Islands {
  claim are_islands(result.actual, survey.positions, survey.actual())
  claim are_islands(result.planned, [], survey.plan())

  Islands { actual: survey.island_of, planned: islands_of([], survey.plan()) }
}

pub fn islands_of(positions: [Link], model: Model) -> List<Size> {
  claim are_islands(result, positions, model)

  var links = copy positions
  for at, device in model.devices {
    invariant links
      == positions + model.devices[..at]
        .filter(each => each.ends.size == 2)
        .map(each => Link { from: each.ends[0], to: each.ends[1] })

    if device.ends is [from, to] { links.push(Link { from, to }) }
  }

  groups.label(model.points.size, links)
}

pub fn networks_of(positions: [Link], island_of: [Size]) -> List<Size> {
  ties = positions
    .filter(link => not link.is_closed)
    .map(link => Link { from: island_of[link.from], to: island_of[link.to] })
  network_of = groups.label(island_of.size, ties)
  island_of.map(island => network_of[island])
}

// Paired junctions that are in one island in both descriptions. `rest` is a junction of the larger
// part that one description connects them to, and the other doesn't.
pub data IsolatedArea {
  planned: List<Size>,
  junctions: List<Size>,
  rest: Size,
  pieces: List<(Size, Size)> = [],  // Each junction here that's a piece of a split one, and whose.
}

pub data Isolated { in_switchyard: List<IsolatedArea>, in_plan: List<IsolatedArea> }

type Overlap { actual: Size, planned: Size, pairs: List<(Size, Size)> = [], main_count: Int = 0 }

pub fn Islands.isolated(self, matching: Matching) -> Isolated {
  var by_islands = Map<(Size, Size), Overlap>(), split = Set<Size>()
  for junction, owners in matching.owners {
    for owner in owners {
      (actual, planned) = (@actual[junction], @planned[owner])
      edit overlap = by_islands.get_or_insert((actual, planned), Overlap { actual, planned })
      overlap.pairs.push((junction, owner))
      if matching.pairing.main[owner] == junction {
        overlap.main_count += 1
      } else {
        split.add(owner)
      }
    }
  }

  overlaps = by_islands.values().sorted_by(overlap => -overlap.main_count)
  Isolated {
    in_switchyard: all_but_largest(overlaps, split, overlap => overlap.planned),
    in_plan: all_but_largest(overlaps, split, overlap => overlap.actual),
  }
}

// Of the overlaps that one description has in the same island, all but the first are cut off.
fn all_but_largest(
  largest_first: [Overlap],
  split: Set<Size>,
  island_of: fn(Overlap) -> Size,
) -> List<IsolatedArea> {
  var rest_of = Map<Size, Size>(), areas = List<IsolatedArea>()
  for overlap in largest_first {
    if rest_of.get(island_of(overlap)) is some(rest) {
      planned = Set.of(overlap.pairs.map(pair => pair.1)).keys().sorted()
      areas.push(IsolatedArea {
        planned,
        junctions: Set.of(overlap.pairs.map(pair => pair.0)).keys(),
        rest,
        pieces: overlap.pairs.filter(pair => split.has(pair.1)),
      })
    } else {
      rest_of[island_of(overlap)] = overlap.pairs[0].0
    }
  }

  areas
}
