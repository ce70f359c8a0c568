// Finds the parts of the grid that one description connects and the other doesn't. An island is all
// that closed switches and branches connect.
import ./grid { Model }
import ./groups { Link }
import ./matching { Matching }

// Each terminal's island, and each planned junction's.
pub data Islands { actual: List<Size>, planned: List<Size> }

pub fn Islands.new(matching: Matching) -> Islands {
  of_terminal = matching.junctions.of_terminal
  of_junction = islands_of(matching.survey.actual(), terminal => of_terminal[terminal])
  Islands {
    actual: of_terminal.map(junction => of_junction[junction]),
    planned: islands_of(matching.survey.plan(), planned => planned),
  }
}

fn islands_of(model: Model, junction_of: fn(Size) -> Size) -> List<Size> {
  var links = List<Link>()
  for device in model.devices {
    if device.ends is [a, b] {
      links.push(Link { from: junction_of(a), to: junction_of(b) })
    }
  }

  groups.label(model.points.size, links)
}

// Paired junctions that are in one island in both descriptions. `rest` is a junction of the larger
// part that one description connects them to, and the other doesn't.
pub data Area { planned: List<Size>, junctions: List<Size>, rest: Size }

pub data Isolated { in_switchyard: List<Area>, in_plan: List<Area> }

type Overlap { actual: Size, planned: Size, pairs: List<(Size, Size)> = [], main_count: Int = 0 }

pub fn Islands.isolated(self, matching: Matching) -> Isolated {
  var by_islands = Map<(Size, Size), Overlap>()
  for junction, owners in matching.owners {
    for owner in owners {
      (actual, planned) = (@actual[junction], @planned[owner])
      edit overlap = by_islands.get_or_insert((actual, planned), Overlap { actual, planned })
      overlap.pairs.push((junction, owner))
      if matching.pairing.main[owner] == junction { overlap.main_count += 1 }
    }
  }

  overlaps = by_islands.values().sorted_by(overlap => -overlap.main_count)
  Isolated {
    in_switchyard: all_but_largest(overlaps, overlap => overlap.planned),
    in_plan: all_but_largest(overlaps, overlap => overlap.actual),
  }
}

// Of the overlaps that one description has in the same island, all but the first are cut off.
fn all_but_largest(largest_first: [Overlap], island_of: fn(Overlap) -> Size) -> List<Area> {
  var rest_of = Map<Size, Size>(), areas = List<Area>()
  for overlap in largest_first {
    if rest_of.get(island_of(overlap)) is some(rest) {
      planned = Set.of(overlap.pairs.map(pair => pair.1)).keys().sorted()
      areas.push(Area {
        planned,
        junctions: Set.of(overlap.pairs.map(pair => pair.0)).keys(),
        rest,
      })
    } else {
      rest_of[island_of(overlap)] = overlap.pairs[0].0
    }
  }

  areas
}
