// Tells apart two descriptions that have junctions of the same looks, but join them differently.
// Like the census, it needs no pairing, and never rules out two that agree.

// A junction. It's bare if it looks as the loose end of a spare line would.
pub data Vertex { look: Size, is_bare: Bool, neighbors: List<Size>, may_be_dead: Bool = false }

// Whether it could be equipment that's switched out, or a loose end.
fn Vertex.looks_like_open_bay(self) -> Bool {
  @neighbors.is_empty() or (@is_bare and @neighbors.size == 1)
}

// Each junction's neighbors are other junctions, and none is listed twice.
pub type Shape = Map<Size, Vertex>

// This is false only if the two differ, whatever they leave out of open bays, and of joints
// if lines may be in segments. Islands that may be dead can be left out too.
pub fn may_match(take first: Shape, take second: Shape, has_segments: Bool = false) -> Bool {
  var ours = Coloring.new(trimmed(first, has_segments))
  var theirs = Coloring.new(trimmed(second, has_segments))
  var color_count = 0
  while ours.is_within(theirs) and theirs.is_within(ours) {
    count = Set.of(ours.colors).size + Set.of(theirs.colors).size
    if count <= color_count { return true }
    color_count = count
    ours.refine()
    theirs.refine()
  }

  false
}

// An open bay may be in the plan or not. So both descriptions lose all that look like
// one, and then all that this leaves looking like one. The same goes for joints.
fn trimmed(take whole: Shape, has_segments: Bool) -> Shape {
  var shape = whole, waiting = shape.keys()
  while waiting.pop() is some(junction) {
    vertex = shape.get(junction) else continue
    looks_like_joint = has_segments and vertex.is_bare and vertex.neighbors.size == 2
    if not vertex.looks_like_open_bay() and not looks_like_joint { continue }
    ends = copy vertex.neighbors
    for end in ends {
      shape[end].neighbors.retain(other => other != junction)
      for other in ends {
        if other != end { shape[end].neighbors.push_unique(other) }
      }

      waiting.push(end)
    }

    _ = shape.swap_remove(junction)
  }

  shape
}

// Junctions can only be paired if they have the same color. Here they're numbered from 0.
type Coloring { colors: List<u64>, may_be_dead: List<Bool>, neighbors: List<List<Size>> }

fn Coloring.new(shape: Shape) -> Coloring {
  var numbers = Map<Size, Size>()
  for junction, _ in shape { numbers[junction] = numbers.size }
  Coloring {
    colors: shape.map((_, vertex) => u64(vertex.look)),
    may_be_dead: shape.map((_, vertex) => vertex.may_be_dead),
    neighbors: shape.map((_, vertex) => vertex.neighbors.map(other => numbers[other])),
  }
}

// Whether the other has a junction of the same color for each of these that's surely live.
fn Coloring.is_within(self, other: Coloring) -> Bool {
  var left = Map<u64, Int>()
  for color in other.colors { left.increment(color) }
  for number, color in @colors {
    if not @may_be_dead[number] { left.get_or_insert(color, 0) -= 1 }
  }

  left.all((_, count) => count >= 0)
}

// Mixes each junction's color with its neighbors', in any order. If two colors happen to come out
// the same, that only rules out less.
fn Coloring.refine(edit self) {
  @colors = List.filled_by(@colors.size, number => {
    var color = @colors[number]
    for other in @neighbors[number] { color = color +% scrambled(@colors[other]) }
    scrambled(color)
  })
}

fn scrambled(color: u64) -> u64 {
  product = (color +% 1) *% 0x9e37_79b9_7f4a_7c15
  (product ^ (product >> 31)) *% 0xbf58_476d_1ce4_e5b9
}
