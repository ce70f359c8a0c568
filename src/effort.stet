// Limits the work of a search. Work is counted in steps and never in time, so that the same files
// give the same report on any machine. A step is about what it takes to visit one terminal.

// It can't be copied, so no step is spent twice.
pub unique type Effort { pub readonly left: Size }

pub type Exhausted {}

pub fn Effort.new(steps: Size) -> Effort { Effort { left: steps } }

pub fn Effort.spend(edit self, steps: Size) {
  claim succeeds == (steps <= old @left)
  claim @left == if succeeds { old @left - steps } else { old @left }

  if steps > @left { fail Exhausted {} }
  @left -= steps
}

// Takes out a share of what's left: so many parts of so many.
pub fn Effort.take_share(edit self, parts: Size, all_parts: Size) -> Effort {
  require 0 < parts <= all_parts
  claim result.left + @left == old @left

  share = @left / all_parts * parts
  @left -= share
  Effort { left: share }
}

pub fn Effort.put_back(edit self, take unspent: Effort) { @left += unspent.left }
