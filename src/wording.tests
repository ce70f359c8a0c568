import random

test "every name that's printed reads back as itself" (seed: u32) {
  symbols = `Q1é .,-#$'"\`.char_list()
  var rng = random.new(Int(seed)), name = ""
  for _ in 0..1 + rng.below(4) { name.push_char(symbols[rng.below(symbols.size)]) }
  expect shlex.split("{name_text(name)} next", skip_comments: true) == some([name, "next"])
}

test "a name that needs no quotes gets none" {
  name = each("N.cb1", "CB#1", "Süd/2", "NS-1")
  expect name_text(name) == name
}
