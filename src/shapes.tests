import random

fn shape_of(looks: [Size], edges: [(Size, Size)]) -> Shape {
  var shape = Shape()
  for junction, look in looks {
    shape[junction] = Vertex { look, is_bare: look == 0, neighbors: [] }
  }

  for (a, b) in edges {
    if a == b { continue }
    shape[a].neighbors.push_unique(b)
    shape[b].neighbors.push_unique(a)
  }

  shape
}

test "a shape matches itself in any order, and with any loose ends" (seed: u32) {
  var rng = random.new(Int(seed))
  count = 1 + rng.below(10)
  looks = List.filled_by(count, _ => Size(rng.below(3)))
  edges = List.filled_by(rng.below(15), _ => (Size(rng.below(count)), Size(rng.below(count))))

  var order = List.filled_by(count, junction => Size(junction)), other_looks = copy looks
  rng.shuffle(edit order)
  for junction, look in looks { other_looks[order[junction]] = look }
  var other_edges = edges.map(((a, b)) => (order[a], order[b]))
  for _ in 0..rng.below(4) {
    other_edges.push((other_looks.size, Size(rng.below(other_looks.size))))
    other_looks.push(0)
  }

  rng.shuffle(edit other_edges)
  expect may_match(shape_of(looks, edges), shape_of(other_looks, other_edges))
}

test "two rings differ if their marked junctions aren't equally far apart" {
  ring = List.filled_by(8, junction => (Size(junction), Size((junction + 1) % 8)))
  three_apart = shape_of([2, 1, 1, 2, 1, 1, 1, 1], ring)
  expect may_match(three_apart, shape_of([2, 1, 1, 1, 1, 2, 1, 1], ring))
  expect not may_match(three_apart, shape_of([2, 1, 1, 1, 2, 1, 1, 1], ring))
}
