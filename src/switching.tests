type Terminal = Int where 0 <= it < 5
type Drawn = List<(Terminal, Terminal, Bool)> where it.size <= 7

// Each terminal's yard, and each yard's switches.
fn yards_of(links: [Link]) -> (List<Size>, List<List<Size>>) {
  yard_of = groups.label(5, links.map(link => Link { ..link, is_closed: true }))
  var switches = List.filled(5, List<Size>())
  for switch, link in links { switches[yard_of[link.from]].push(switch) }
  (yard_of, switches)
}

// Tries every change, and returns the size of the smallest that gives the wanted answer.
fn fewest_flips(links: [Link], a: Size, b: Size, are_joined: Bool) -> Int? {
  var sizes = List<Int>()
  for bits in 0..(1 << links.size) {
    change = List
      .filled_by(links.size, switch => Size(switch))
      .filter(switch => ((bits >> switch) & 1) == 1)
    labels = groups.label(5, applied(links, change))
    if (labels[a] == labels[b]) == are_joined { sizes.push(change.size) }
  }

  sizes.min()
}

test "joining and parting take the fewest switches" (
  drawn: Drawn,
  a: Terminal,
  b: Terminal,
  joins: Bool,
) {
  links = drawn.map(((from, to, is_closed)) => Link { from, to, is_closed })
  (yard_of, switches) = yards_of(links)
  var draft = Draft.new(links, yard_of, switches)
  is_done = if joins { draft.join(a, b) } else { draft.separate([a], [b]) }
  expect (if is_done { some(Int(draft.change().size)) } else { none })
    == fewest_flips(links, a, b, joins)
  labels = groups.label(5, applied(links, draft.change()))
  expect not is_done or (labels[a] == labels[b]) == joins
}

// The short way from 0 to 2 is through 1, and the long way is through 3 and 4.
fn ring(is_closed: Bool) -> List<Link> {
  [(0, 1), (1, 2), (0, 3), (3, 4), (4, 2)].map(((from, to)) => Link { from, to, is_closed })
}

test "a way avoids what's barred, and what's shunned if it can" {
  links = ring(is_closed: false)
  (yard_of, switches) = yards_of(links)
  var draft = Draft.new(links, yard_of, switches), detour = Draft.new(links, yard_of, switches)
  expect not draft.join(0, 2, barred: [1, 4])
  expect draft.join(0, 2, barred: [4], shunned: [1]) and draft.change() == [0, 1]
  expect detour.join(0, 2, shunned: [1]) and detour.change() == [2, 3, 4]
}

test "a later step sees an earlier one" {
  links = ring(is_closed: true)
  (yard_of, switches) = yards_of(links)
  var draft = Draft.new(links, yard_of, switches)
  expect draft.separate([0], [2]) and draft.change() == [0, 2]
  expect draft.distances([2]) == Map.of_pairs([(2, 0), (1, 1), (4, 1), (3, 2)])
  expect draft.join(0, 2) and draft.change().size == 1
}
