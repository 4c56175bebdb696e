// What --keep and --split ask of one recording's graph.
import ./copies { Split, extra_nodes, splits_for }
import ./dependence { Via }
import ./fold { least_room }
import ./function { Function, positions_in }
import ./names { named_functions }
import ./profile { Profile }
import ./settings { Settings }

// `kept` has the functions that are never folded. `splits` refer to the profile's by position.
pub data Request { kept: Set<Function>, splits: List<Split> }

pub fn Request.of(profile: Profile, settings: Settings) -> Request {
  claim every function in profile.functions {
    if settings.names(function) { result.kept.has(function) }
  }

  claim every id, function in profile.functions {
    if result.kept.has(function) { settings.names(function) or splits_for(result.splits, id) }
  }

  claim result.splits.all_distinct(split => split.function)

  var kept = named_functions(profile.functions, settings.keep + settings.split)
  split = named_functions(profile.functions, settings.split)
  splits = splits_of(profile, split, settings.min_samples(profile.tree.total()))

  // A caller that gets a copy is kept too.
  for each in splits {
    for via in each.vias {
      if via is [some(caller)] { kept.add(profile.functions[caller]) }
    }
  }

  Request { kept, splits }
}

// The smallest node limit that the graph can meet.
pub fn Request.least_nodes(self, profile: Profile) -> Int {
  least_room(profile, @kept) + extra_nodes(@splits)
}

// Returns the splits with the positions that their functions and callers have in `functions`.
pub fn Request.splits_among(self, profile: Profile, functions: [Function]) -> List<Split> {
  claim extra_nodes(result) == extra_nodes(@splits)
  claim if @splits.all_distinct(split => split.function) {
    result.all_distinct(split => split.function)
  }

  claim every id, function in profile.functions {
    if splits_for(@splits, id) {
      any at in 0..functions.size { functions[at] == function and splits_for(result, at) }
    }
  }

  positions = positions_in(functions)
  @splits.map(split => {
    Split {
      function: positions[profile.functions[split.function]],
      vias: split.vias.map(via => {
        via.map(caller => caller.map(id => positions[profile.functions[id]]))
      }),
    }
  })
}

// The callers are found before folding, where the minor ones haven't been added together.
fn splits_of(profile: Profile, functions: Set<Function>, min_samples: Int) -> List<Split> {
  claim result.all_distinct(split => split.function)

  if functions.is_empty() { return [] }
  tree = profile.tree
  is_split = profile.functions.map(function => functions.has(function))

  // Each split function and caller has a key, and all other frames share the key 0.
  var key_of = Map<(Size, Size?), Size>(), keys = List<Size>.filled(tree.frames.size, 0)
  for at, frame in tree.frames {
    if not is_split[frame.function] { continue }
    keys[at] = key_of.get_or_insert((frame.function, tree.caller_of(frame)), key_of.size + 1)
  }

  samples = tree.inclusive_by_key(keys, key_of.size + 1)
  var vias = Map<Size, Set<Via>>()
  for (function, caller), key in key_of {
    via: Via = if samples[key] >= min_samples { [caller] } else { [] }
    vias.get_or_insert(function, Set()).add(via)
  }

  vias.map((function, each) => Split { function, vias: each.keys() })
}
