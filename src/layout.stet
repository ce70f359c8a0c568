// A pairing that's being changed. It says which planned junctions fit, and pairs a region again so
// that all of it does. refitting.stet uses that to mend a pairing, and hunting.stet to find
// switches that are out of position.
import ./connections { Place }
import ./dead_areas { IslandWalker }
import ./grid { Kind }
import ./junctions { Attachment }
import ./pairing { Pairing }
import ./survey { Survey }
import ./switchboard { Switchboard }

part layout/fits, layout/regions, layout/runs, layout/search

pub type Layout {
  pub readonly survey: read Survey,
  pub board: Switchboard,
  pub standard: Standard = :exact,
  pub readonly try_count: Size = 0,  // The pairs that have been tried so far.

  // For each planned junction.
  pub readonly main: List<Size?>,
  is_guess: List<Bool>,
  known_device_counts: List<Int>,  // The devices that are matched to its own.

  // For each junction, the planned ones that it's the main one of.
  pub readonly owners: List<List<Size>>,

  // For each network, how many planned junctions are paired in it.
  pub readonly paired_counts: List<Int>,

  // The junctions in use that have been left unpaired at some time.
  pub readonly spares: List<Size>,

  first_islands: Set<Size>,       // The islands that were paired to begin with.
  beside: Map<Size, List<Size>>,  // Which junctions with devices are one open switch apart.
}

pub fn Layout.new(survey: Survey, take pairing: Pairing) -> Layout {
  Pairing { main, is_guess, .. } = take pairing
  junctions = survey.junctions
  var owners = List.filled(junctions.of_terminal.size, List<Size>())
  var paired_counts = List.filled(owners.size, 0)
  for planned, found in main {
    junction = found else continue
    owners[junction].push(planned)
    paired_counts[survey.network_of[junction]] += 1
  }

  var known_device_counts = List.filled(main.size, 0), spares = List<Size>()
  for _, device in survey.inputs.known.devices {
    for end in survey.plan().devices[device].ends { known_device_counts[end] += 1 }
  }

  for junction, attached in junctions.attachments {
    if not attached.is_empty() and owners[junction].is_empty() { spares.push(junction) }
  }

  // A bay's devices are counted, so it's listed once however many switches lead to it.
  var beside = survey.one_switch_apart(junction => not junctions.attachments[junction].is_empty())
  for _, edit others in beside {
    if others.size > 1 { others = Set.of(others).keys() }
  }

  Layout {
    survey,
    board: Switchboard.new(survey),
    first_islands: Set.of(main.filter_map(found => survey.island_of[try found])),
    main,
    is_guess,
    owners,
    paired_counts,
    known_device_counts,
    spares,
    beside,
  }
}

pub fn Layout.into_pairing(take self) -> Pairing { Pairing { main: @main, is_guess: @is_guess } }

// The planned junctions that have something attached.
pub fn Layout.in_use(self) -> List<Size> {
  List
    .filled_by(@main.size, planned => Size(planned))
    .filter(planned => not @survey.planned_attachments[planned].is_empty())
}

fn Layout.set_main(edit self, planned: Size, junction: Size?) {
  if @main[planned] is some(former) {
    @owners[former].retain(owner => owner != planned)
    @paired_counts[@survey.network_of[former]] -= 1
  }

  if junction is some(chosen) {
    @owners[chosen].push(planned)
    @paired_counts[@survey.network_of[chosen]] += 1
  }

  @main[planned] = junction
}

pub fn Layout.neighbors(self, planned: Size) -> List<Size> {
  @survey.planned_attachments[planned].filter_map(attachment => attachment.far)
}
