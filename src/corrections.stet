// Carries a pairing that was found with some switches put right back to the switchyard as it is.
// Its differences there are then the ones that those switches make.
import ./junctions { Junctions }
import ./pairing { Correction, Pairing }
import ./survey { Survey }

// `pairing` pairs the `junctions` that there are once these switches are changed. No two of the
// switches are at one junction.
pub data Corrected { switches: List<Size>, junctions: Junctions, pairing: Pairing }

// What makes a piece its planned junction's main one. A field only counts if those before it are
// equal.
type Merit {
  is_known: Bool,
  planned_count: Int,
  is_bus: Bool,
  has_branch: Bool,
  is_first_choice: Bool,
}

Merit is Ordered

// `first` is the pairing that this replaces, and settles ties.
pub fn Corrected.carried_back(self, survey: Survey, first: Pairing) -> Pairing {
  corrections = @corrections(survey)
  var main = copy @pairing.main, is_guess = copy @pairing.is_guess
  for planned, found in @pairing.main {
    junction = found else continue
    correction = corrections.get(junction) else continue
    link = survey.positions[correction.switch]
    pieces = [link.from, link.to].map(end => survey.junctions.of_terminal[end]).sorted()
    main[planned] = pieces.max_by(piece => {
      junction_of = survey.junctions.of_terminal
      Merit {
        is_known: survey.known_terminals[planned].any(terminal => junction_of[terminal] == piece),
        planned_count: @planned_count(survey, planned, piece),
        is_bus: not survey.junctions.is_loose_end(piece),
        has_branch: survey.junctions.attachments[piece].any(each => each.far is not none),
        is_first_choice: first.main[planned] == piece,
      }
    })

    // Like junctions that are merged needn't be told apart.
    is_merged =
      link.is_closed and [link.from, link.to].all(end => corrections[end].planned is not none)
    if is_merged and first.main[planned] == main[planned] and not first.is_guess[planned] {
      is_guess[planned] = false
    }
  }

  Pairing { main, is_guess, corrections }
}

fn Corrected.corrections(self, survey: Survey) -> Map<Size, Correction> {
  var switch_at = Map<Size, Size>(), owner_of = Map<Size, Size>()
  for switch in @switches {
    link = survey.positions[switch]
    for end in [link.from, link.to] { switch_at[survey.junctions.of_terminal[end]] = switch }
  }

  for planned, main in @pairing.main {
    if main is some(junction) { owner_of[junction] = planned }
  }

  var found = Map<Size, Correction>()
  for terminal, junction in survey.junctions.of_terminal {
    switch = switch_at.get(junction) else continue
    found[terminal] = Correction { switch, planned: owner_of.get(@junctions.of_terminal[terminal]) }
  }

  found
}

// How many of a planned junction's devices one of its pieces has.
fn Corrected.planned_count(self, survey: Survey, planned: Size, piece: Size) -> Int {
  var offered = survey.junctions.attachments[piece].map(attachment => {
    (attachment.kind, @junctions.far_end(attachment, other => @may_be_joint(other)))
  })

  var count = 0
  for wanted in survey.planned_attachments[planned] {
    far = if wanted.far is some(other) { @pairing.main[other] } else { none }
    _ = offered.swap_remove(offered.find((wanted.kind, far)) else continue)
    count += 1
  }

  count
}

// This only helps to choose a main piece, so it goes by the main junctions alone.
fn Corrected.may_be_joint(self, junction: Size) -> Bool { not @pairing.main.has(junction) }
