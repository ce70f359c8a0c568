type Point = Int where 0 <= it < 7

test "an open link connects nothing" {
  links = [Link { from: 3, to: 1 }, Link { from: 1, to: 0, is_closed: false }]
  expect label(4, links) == [0, 1, 2, 1]
}

// The model spreads the lower number across each closed link until nothing changes.
test "a group goes by its first point" (drawn: List<(Point, Point, Bool)>) {
  links = drawn.map(((from, to, is_closed)) => Link { from, to, is_closed })
  var lowest: List<Size> = [0, 1, 2, 3, 4, 5, 6]
  for _ in 0..7 {
    for link in links.filter(link => link.is_closed) {
      lower = min(lowest[link.from], lowest[link.to])
      lowest[link.from] = lower
      lowest[link.to] = lower
    }
  }

  expect label(7, links) == lowest
}
