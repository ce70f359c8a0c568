// Chooses each planned junction's main junction in the switchyard: the one in its site that has the
// most of its equipment. Planned junctions that are merged get the same one.
import ./grid { Kind }
import ./junctions { Attachment, Junctions }
import ./survey { Survey }

// Both lists have an entry for each planned junction. A guess was one of several equal choices.
pub data Pairing {
  main: List<Size?>,
  is_guess: List<Bool>,
  corrections: Map<Size, Correction> = Map(),  // For each terminal of a junction that has one.
}

// A switch that's out of position at a terminal's junction, and the planned junction that the
// terminal is at once that's put right.
pub data Correction { switch: Size, planned: Size? }

// Above this many planned junctions in a site, they aren't all tried again whenever one is paired,
// which would take cubic time.
const crowded_site_size = 32

pub fn pair(survey: Survey) -> Pairing {
  var work = Work.new(survey)
  contested = work.pair_uncontested()
  for planned in contested {
    if work.is_known(planned) {
      work.accept(work.choice_for(planned) else panic("a known junction fits"))
    }
  }

  // Every clear choice is made before any guess. Both lists are stacks, so that the next guess is
  // beside the last one, and is consistent with it.
  var to_try = contested.reversed(), to_guess = contested.reversed()
  loop {
    may_guess = to_try.is_empty()
    planned = to_try.pop() else to_guess.pop() else break
    if work.pairing.main[planned] is not none { continue }
    choice = work.mutual_choice(planned) else continue
    if choice.is_tied() and not may_guess { continue }

    work.accept(choice)
    site_mates = work.site_mates(planned)
    if site_mates.size <= crowded_site_size { to_try.extend(site_mates) }
    affected = [planned] + survey.planned_attachments[choice.planned].filter_map(end => end.far)
    to_try.extend(affected)
    to_guess.extend(affected)
  }

  work.mark_guesses()
  work.order_twins(contested)
  take work.pairing
}

// What an attachment is, as far as both descriptions can agree.
type Clue = known(Size) | equipment(Kind) | branch_to_site(Kind, Size)

type Clues = Map<Clue, Int>

// What a junction has that no planned junction has accounted for yet.
type Offer { clues: Clues, far_junctions: Set<(Kind, Size)>, is_taken: Bool = false }

// How well a junction suits a planned one. A field only counts if those before it are equal.
type Fit {
  shared: Int,
  known_devices: Int,
  within_reach: Int,  // The planned clues that are somewhere in its yard.
  is_same_cluster: Bool,
  is_free: Bool,
  is_bus: Bool,  // With --lump, a row of feeders goes before the loose end of what should feed it.
  agreeing_neighbors: Int,  // Branches that lead to junctions that are already paired.
  tidiness: Int,  // Zero, less one for a loose end and each unplanned clue.
}

Fit is Ordered

// `rivals` are the other planned junctions that suit the first of `junctions` just as well.
type Choice { planned: Size, fit: Fit, junctions: List<Size>, rivals: List<Size> = [] }

fn Choice.is_tied(self) -> Bool { @junctions.size > 1 or @rivals.size > 0 }

type Work {
  survey: read Survey,
  junctions: read Junctions,
  in_site: List<List<Size>>,
  pairing: Pairing,
  wants: Map<Size, Clues> = Map(),
  offers: Map<Size, Offer> = Map(),
  yard_clues: Map<Size, Clues> = Map(),
  ties: List<Choice> = [],
}

fn Work.new(survey: Survey) -> Work {
  junctions = survey.junctions

  // A junction with nothing attached is only a candidate in a site that has no others.
  var in_site = List.filled(survey.sites.count, List<Size>())
  for terminal, site in survey.sites.of_terminal {
    if junctions.attachments[terminal].is_empty() or survey.sites.may_be_joint[terminal] {
      continue
    }

    in_site[site].push(terminal)
  }

  is_bare = in_site.map(found => found.is_empty())
  for terminal, site in survey.sites.of_terminal {
    if is_bare[site] and junctions.of_terminal[terminal] == terminal {
      in_site[site].push(terminal)
    }
  }

  count = survey.plan().points.size
  var pairing = Pairing {
    main: List<Size?>.filled(count, none),
    is_guess: List.filled(count, false),
  }

  for planned in survey.sites.guesses { pairing.is_guess[planned] = true }
  Work { survey, junctions, in_site, pairing }
}

fn Work.is_known(self, planned: Size) -> Bool { not @survey.known_terminals[planned].is_empty() }

fn Work.site_mates(self, planned: Size) -> List<Size> {
  @survey.planned_in_site[@survey.sites.of_planned[planned]]
}

fn Work.candidates(self, planned: Size) -> List<Size> {
  if not @is_known(planned) { return @in_site[@survey.sites.of_planned[planned]] }
  Set.of(@survey.known_terminals[planned].map(terminal => @junctions.of_terminal[terminal])).keys()
}

// Pairs the planned junctions that have one candidate to themselves, as most do. It returns the
// others, and gets ready to weigh their candidates.
fn Work.pair_uncontested(edit self) -> List<Size> {
  var contested = List<Size>()
  for site_mates in @survey.planned_in_site {
    for planned in site_mates {
      candidates = @candidates(planned)
      if site_mates.size == 1 and candidates.size == 1 {
        @pairing.main[planned] = candidates[0]
        continue
      }

      contested.push(planned)
      @wants[planned] = @clues_wanted(planned)
      for junction in candidates {
        if not @offers.has(junction) { @add_offer(junction) }
      }
    }
  }

  contested
}

fn add_clues(edit clues: Clues, attachment: Attachment, known: Size?, site_of: [Size]) {
  if known is some(device) { clues[:known(device)] = 1 }
  match attachment.far {
    some(far) => clues.increment(:branch_to_site(attachment.kind, site_of[far]))
    none => clues.increment(:equipment(attachment.kind))
  }
}

fn Work.clues_wanted(self, planned: Size) -> Clues {
  var clues = Clues()
  for attachment in @survey.planned_attachments[planned] {
    known = if @survey.named.has(attachment.device) { some(attachment.device) } else { none }
    add_clues(edit clues, attachment, known, @survey.sites.of_planned)
  }

  clues
}

fn Work.add_offer(edit self, junction: Size) {
  var offer = Offer { clues: Clues(), far_junctions: Set() }
  for attachment in @junctions.attachments[junction] {
    var known: Size? = none
    last = @junctions.follow(
      attachment,
      other => @survey.sites.may_be_joint[other],
      segment => {
        known = known else @survey.inputs.known.devices.get(segment.device)
      },
    )

    add_clues(edit offer.clues, last, known, @survey.sites.of_terminal)
    if @junctions.far_junction(last) is some(far) {
      offer.far_junctions.add((attachment.kind, far))
    }
  }

  edit in_yard = @yard_clues.get_or_insert(@junctions.yard_of[junction], Clues())
  for clue, count in offer.clues { in_yard.get_or_insert(clue, 0) += count }
  @offers[junction] = offer
}

// This is none if there's no reason at all to pair the two.
fn Work.fit(self, planned: Size, junction: Size) -> Fit? {
  wanted = @wants[planned]
  offer = @offers[junction]
  var shared = 0, known_devices = 0, tidiness = -Int(@junctions.is_loose_end(junction))
  for clue, count in offer.clues {
    wanted_count = wanted.get(clue) else 0
    common = min(count, wanted_count)
    if clue is :known(_) { known_devices += common } else { shared += common }

    // Further circuits of a planned line are no sign of a bad fit, and nor is lumped equipment.
    is_one_for_one = clue is :equipment(kind) and not @survey.is_lumped(kind)
    if count > wanted_count and (wanted_count == 0 or is_one_for_one) { tidiness -= 1 }
  }

  if shared + known_devices == 0 and not @is_known(planned) {
    are_both_bare = wanted.is_empty() and offer.clues.is_empty()
    is_alone = @survey.planned_in_site[@survey.sites.of_planned[planned]].size == 1
    if offer.is_taken or not (are_both_bare or is_alone) { return none }
  }

  agreeing_neighbors = @survey.planned_attachments[planned].count(attachment => {
    attachment.far is some(far)
      and @pairing.main[far] is some(far_junction)
      and offer.far_junctions.has((attachment.kind, far_junction))
  })

  in_yard = @yard_clues[@junctions.yard_of[junction]]
  var within_reach = 0
  for clue, count in wanted { within_reach += min(count, in_yard.get(clue) else 0) }
  cluster = @survey.sites.cluster_of_planned[planned]
  is_same_cluster = cluster is not none and cluster == @survey.sites.cluster_of_junction[junction]
  Fit {
    shared,
    known_devices,
    within_reach,
    is_same_cluster,
    is_free: not offer.is_taken,
    is_bus: not @survey.inputs.allowances.lumped.is_empty()
      and not @junctions.is_loose_end(junction),
    agreeing_neighbors,
    tidiness,
  }
}

fn Work.choice_for(self, planned: Size) -> Choice? {
  var best: Choice? = none
  for junction in @candidates(planned) {
    fit = @fit(planned, junction) else continue
    if best is not some(so_far) or fit > so_far.fit {
      best = Choice { planned, fit, junctions: [] }
    }

    if edit best is some(top) and fit == top.fit { top.junctions.push(junction) }
  }

  best
}

// If this planned junction's best choice suits another one better, this is that other one's choice.
fn Work.mutual_choice(self, planned: Size) -> Choice? {
  var choice = try @choice_for(planned)
  loop {
    var stronger: Size? = none, best_fit = choice.fit
    for rival in @site_mates(planned) {
      if rival == choice.planned or @pairing.main[rival] is not none { continue }
      fit = @fit(rival, choice.junctions[0]) else continue
      if fit == choice.fit { choice.rivals.push(rival) }
      if fit > best_fit { (stronger, best_fit) = (rival, fit) }
    }

    winner = stronger else return choice
    choice = @choice_for(winner) else panic("a stronger rival fits a junction of its site")
  }
}

fn Work.accept(edit self, choice: Choice) {
  junction = choice.junctions[0]
  @pairing.main[choice.planned] = junction

  if choice.is_tied() { @ties.push(choice) }

  edit offer = @offers[junction]
  offer.is_taken = true
  for clue, count in @wants[choice.planned] {
    edit left = offer.clues.get(clue) else continue
    left = max(left - count, 0)

    // A long row of feeders is no more sign of a second planned junction than a short one.
    if clue is :equipment(kind) and @survey.is_lumped(kind) { left = min(left, 1) }
  }
}

// A tie leaves no doubt if it was between pieces in one yard that no other planned junction took,
// or the rivals turned out to be merged.
fn Work.mark_guesses(edit self) {
  for tie in @ties {
    junction = tie.junctions[0]
    has_alternative = tie.junctions[1..].any(other => {
      not @junctions.is_same_yard(junction, other) or @offers[other].is_taken
    })

    has_loser = tie.rivals.any(rival => @pairing.main[rival] != junction)
    if has_loser or (has_alternative and not @is_known(tie.planned)) {
      for planned in [tie.planned] + tie.rivals { @pairing.is_guess[planned] = true }
    }
  }
}

// Planned junctions with the same attachments, such as the units of a power station, can trade
// places freely. Pairing them in the order of their yards keeps each one's name on the same unit as
// switches move, so that mending one unit doesn't hand its name to another that's still out.
fn Work.order_twins(edit self, contested: [Size]) {
  var by_look = Map<(Size, List<(Int, Int)>), List<Size>>()
  for planned in contested {
    attached = @survey.planned_attachments[planned]
    is_named = @is_known(planned) or attached.any(end => @survey.named.has(end.device))
    if is_named or @pairing.main[planned] is none { continue }
    look = attached.map(end => (Int(end.kind), end.far.map(far => Int(far)) else -1)).sorted()
    by_look.get_or_insert((@survey.sites.of_planned[planned], look), []).push(planned)
  }

  for _, twins in by_look {
    mains = twins.filter_map(planned => @pairing.main[planned])
    for index, main in mains.sorted_by(junction => (@junctions.yard_of[junction], junction)) {
      @pairing.main[twins[index]] = main
    }
  }
}
