part of groups

spec fn labels_of(sets: graph.UnionFind, count: Size) -> [Int] {
  range_list(0, count).map(a => sets.smallest_in_set(a))
}

// No point is in a group that it isn't connected to.
spec fn is_sound(links: [Link], labels: [Int]) -> Bool {
  every a in 0..labels.size {
    0 <= labels[a] < labels.size and is_connected(links, a, labels[a])
  }
}

// No closed link runs between two groups.
spec fn is_complete(links: [Link], labels: [Int]) -> Bool {
  every link in links {
    link.from < labels.size
      and link.to < labels.size
      and (not link.is_closed or labels[link.from] == labels[link.to])
  }
}

proof fn by_walk(links: [Link], walk: Walk, a: Int, b: Int) {
  require leads(links, walk, a, b)
  claim is_connected(links, a, b)
}

proof fn to_itself(links: [Link], a: Int) {
  claim is_connected(links, a, a)

  by_walk(links, Walk { points: [a] }, a, a)
}

proof fn across(links: [Link], a: Int, b: Int) {
  require is_step(links, a, b)
  claim is_connected(links, a, b)

  by_walk(links, Walk { points: [a, b] }, a, b)
}

proof fn backwards(links: [Link], a: Int, b: Int) {
  require is_connected(links, a, b)
  claim is_connected(links, b, a)
  prove every walk: Walk {
    if leads(links, walk, a, b) { is_connected(links, b, a) }
  } by {
    by_walk(links, Walk { points: walk.points.reversed() }, b, a)
  }
}

proof fn onwards(links: [Link], a: Int, b: Int, c: Int) {
  require is_connected(links, a, b), is_connected(links, b, c)
  claim is_connected(links, a, c)
  prove every first: Walk {
    if leads(links, first, a, b) { is_connected(links, a, c) }
  } by {
    prove every second: Walk {
      if leads(links, second, b, c) { is_connected(links, a, c) }
    } by {
      by_walk(links, Walk { points: first.points + second.points[1..] }, a, c)
    }
  }
}

proof fn same_label_is_connected(links: [Link], labels: [Int], a: Int, b: Int) {
  require is_sound(links, labels), 0 <= a < labels.size, 0 <= b < labels.size
  require labels[a] == labels[b]
  claim is_connected(links, a, b)

  backwards(links, b, labels[b])
  onwards(links, a, labels[a], b)
}

// Merging the groups at the ends of a closed link keeps the labels sound.
proof fn merge_is_sound(links: [Link], link: Link, before: [Int], after: [Int]) {
  require is_sound(links, before), links.has(link), link.is_closed
  require link.from < before.size, link.to < before.size, after.size == before.size
  require every a in 0..before.size {
    after[a] == before[a]
      or (before[a] == before[link.from] and after[a] == before[link.to])
      or (before[a] == before[link.to] and after[a] == before[link.from])
  }

  claim is_sound(links, after)

  across(links, link.from, link.to)
  backwards(links, link.from, before[link.from])
  onwards(links, before[link.from], link.from, before[link.to])
}

// The first `steps` steps of a walk stay inside one group.
proof fn stays_inside(links: [Link], labels: [Int], walk: Walk, a: Int, b: Int, steps: Int) {
  require is_complete(links, labels), leads(links, walk, a, b)
  require 0 <= a < labels.size, 0 <= steps < walk.points.size
  claim 0 <= walk.points[steps] < labels.size and labels[walk.points[steps]] == labels[a]

  if steps > 0 { stays_inside(links, labels, walk, a, b, steps - 1) }
}

proof fn connected_is_same_label(links: [Link], labels: [Int], a: Int, b: Int) {
  require is_complete(links, labels), 0 <= a < labels.size, 0 <= b < labels.size
  require is_connected(links, a, b)
  claim labels[a] == labels[b]
  prove every walk: Walk {
    if leads(links, walk, a, b) { labels[a] == labels[b] }
  } by {
    stays_inside(links, labels, walk, a, b, walk.points.size - 1)
  }
}

proof fn is_exact(links: [Link], labels: [Int]) {
  require is_sound(links, labels), is_complete(links, labels)
  claim every a in 0..labels.size {
    every b in 0..labels.size { (labels[a] == labels[b]) == is_connected(links, a, b) }
  }

  prove every a in 0..labels.size {
    every b in 0..labels.size { (labels[a] == labels[b]) == is_connected(links, a, b) }
  } by {
    if labels[a] == labels[b] { same_label_is_connected(links, labels, a, b) }
    if is_connected(links, a, b) { connected_is_same_label(links, labels, a, b) }
  }
}
