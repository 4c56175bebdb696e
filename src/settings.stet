// What the options ask of a graph: its limits, and what to keep, split and fold.
import ./function { Function }
import ./meaning { is_named }

pub type NodeLimit = Int where it >= 1
pub type CopyLimit = Int where it >= 0
pub type Percent = Decimal(3) where 0 <= it <= 100

pub data Settings {
  max_nodes: NodeLimit,
  min_percent: Percent,
  max_copies: CopyLimit? = none,
  keep: List<Text> = [],   // the names of functions that are never folded
  split: List<Text> = [],  // and of those that also get a copy for each caller
  fold: List<Text> = [],   // the names of modules whose other functions are always folded
}

// The fewest samples that are at least `min_percent` of the total.
pub fn Settings.min_samples(self, total: Int) -> Int {
  total.mul_div(@min_percent.units, 100_000, :ceiling) else panic("a share is at most the total")
}

// How many of these nodes may be automatic copies.
pub fn Settings.copies_within(self, room: Int) -> Int { min(room, @max_copies else room) }

pub spec fn Settings.names(self, function: Function) -> Bool {
  is_named(function, @keep) or is_named(function, @split)
}
