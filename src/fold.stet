// Folds a profile's minor functions and unwanted modules into one called [other].
part proofs/folding

import json { Json }
import ./call_tree { Builder, CallTree, Frame, Tally, frame_counts }
import ./function { Function, positions_in }
import ./meaning { Query }
import ./profile { Profile }

pub data Folding {
  functions: List<Function>,  // those that are kept, costliest first, and [other] if there is one
  tree: CallTree,
  folded: List<FoldedCode>,
  ranked: List<Function>,  // all of the profile's functions, costliest first
  frame_of: List<Size>,    // the frame that each of the profile's frames became
}

// How many of a module's functions were folded, and how many samples stopped in them.
pub data FoldedCode { module: Text?, functions: Int, own: Int }

pub FoldedCode is Json { own as "self" }

pub const other = Function { name: "[other]", module: none, kind: :other }

// Unknown code is never folded, and nor is a function that was asked for.
pub fn is_required(function: Function, requested: Set<Function>) -> Bool {
  function.kind is :unknown or requested.has(function)
}

// A function of one of these modules is folded whatever it costs, unless it's required.
fn is_unwanted(function: Function, requested: Set<Function>, modules: Set<Text>) -> Bool {
  function.module is some(module) and modules.has(module) and not is_required(function, requested)
}

fn is_optional(function: Function, requested: Set<Function>, modules: Set<Text>) -> Bool {
  not is_required(function, requested) and not is_unwanted(function, requested, modules)
}

// The fewest functions that a profile can be folded into.
pub fn least_room(profile: Profile, requested: Set<Function>) -> Int {
  required = profile.functions.count(function => is_required(function, requested))
  required + if required < profile.functions.size { 1 } else { 0 }
}

// Keeps the required functions, and then the costliest outside `modules` that fit in `room` and are
// on at least `min_samples` stacks.
pub fn fold(
  profile: Profile,
  requested: Set<Function>,
  modules: Set<Text>,
  room: Int,
  min_samples: Int,
) -> Folding {
  require room >= least_room(profile, requested)
  claim result.functions.size <= room
  claim result.tree.own.sum() == profile.tree.own.sum()
  claim every function in profile.functions {
    if is_required(function, requested) { result.functions.has(function) }
  }

  claim result.functions.all_distinct(function => function)
  claim every function in result.functions {
    if function.module is some(module) and modules.has(module) {
      profile.functions.has(function) and is_required(function, requested)
    }
  }

  // Folding changes no count of a function that's kept.
  claim every query: Query {
    if is_kept(query.function, result.functions) {
      result.tree.samples_for(result.functions, query)
        == profile.tree.samples_for(profile.functions, query)
    }
  }

  costs = costs_of(profile)
  required = costs.filter(cost => is_required(cost.function, requested))
  unwanted = costs.filter(cost => is_unwanted(cost.function, requested, modules))
  optional = costliest_first(costs.filter(cost => is_optional(cost.function, requested, modules)))
  major_count = optional.count(cost => cost.inclusive >= min_samples)
  kept_count = how_many_to_keep(optional.size, major_count, unwanted.size, room - required.size)
  folded = unwanted + optional[kept_count..]

  proof kept_are_distinct(costs, requested, modules, required, optional, kept_count)
  kept = required + optional[..kept_count]
  var functions = ranking(kept)
  prove not functions.has(other)
  prove every cost in costs {
    kept.has(cost) or (cost.function.kind is :function and not folded.is_empty())
  }

  if not folded.is_empty() { functions.push(other) }

  prove every cost in costs { functions.has(cost.function) or functions.last() == other }
  prove every function in profile.functions {
    functions.has(function) or (function.kind is :function and functions.last() == other)
  }

  (tree, frame_of) = fold_tree(profile, functions)
  Folding { functions, tree, folded: by_module(folded), ranked: ranking(costs), frame_of }
}

pub spec fn is_kept(function: Function, kept: [Function]) -> Bool {
  function.kind is :unknown or (function.kind is :function and kept.has(function))
}

data Cost { function: Function, inclusive: Int, own: Int }

fn costs_of(profile: Profile) -> List<Cost> {
  claim result.map(cost => cost.function) == profile.functions

  keys = profile.tree.frames.map(frame => frame.function)
  inclusive = profile.tree.inclusive_by_key(keys, profile.functions.size)
  own = profile.tree.own_by_key(keys, profile.functions.size)
  List.filled_by(profile.functions.size, id => {
    Cost { function: profile.functions[id], inclusive: inclusive[id], own: own[id] }
  })
}

fn ranking(costs: [Cost]) -> List<Function> {
  claim result.size == costs.size
  claim every cost in costs { result.has(cost.function) }
  claim every function in result {
    any cost in costs { cost.function == function }
  }

  claim if costs.all_distinct(cost => cost.function) { result.all_distinct(function => function) }

  costliest_first(costs).map(cost => cost.function)
}

// Ties go by name, so that the order of a recording's samples doesn't matter.
fn costliest_first(costs: [Cost]) -> List<Cost> {
  claim is_permutation(result, costs)

  costs.sorted_by(cost => {
    function = cost.function
    (-cost.inclusive, -cost.own, function.module else "", function.name, function.kind.name)
  })
}

fn how_many_to_keep(count: Size, major_count: Size, unwanted_count: Size, room: Int) -> Size {
  // Unless [other] is there anyway, folding one function would lose its name and save nothing.
  if unwanted_count == 0 and count <= room and count - major_count <= 1 { return count }
  min(major_count, room - 1)
}

// Rebuilds the tree for `functions`. Any that it lacks become its last, which is then [other].
// Also returns where each frame went.
fn fold_tree(profile: Profile, functions: [Function]) -> (CallTree, List<Size>) {
  proved require every function in profile.functions {
    functions.has(function) or (function.kind is :function and functions.last() == other)
  }

  claim result.0.own.sum() == profile.tree.own.sum()
  claim every query: Query {
    if is_kept(query.function, functions) {
      result.0.samples_for(functions, query) == profile.tree.samples_for(profile.functions, query)
    }
  }

  positions = positions_in(functions)
  new_ids = profile.functions.map(function => positions.get(function) else functions.size - 1)

  prove every query: Query {
    every id in 0..new_ids.size {
      if is_kept(query.function, functions) {
        (functions.get(new_ids[id]) == query.function) == (profile.functions[id] == query.function)
      }
    }
  }

  var builder = Builder.new(), tallies = List<Tally>()
  for at, frame in profile.tree.frames {
    invariant tallies.size == at
    invariant every i in 0..at {
      tallies[i].count == profile.tree.own[i] and tallies[i].frame < builder.frames.size
    }

    invariant every query: Query {
      every i in 0..at {
        if is_kept(query.function, functions) {
          frame_counts(builder.frames, functions, query, tallies[i].frame)
            == frame_counts(profile.tree.frames, profile.functions, query, i)
        }
      }
    }

    parent = frame.parent.map(parent_at => tallies[parent_at].frame)
    moved = Frame { parent, function: new_ids[frame.function], link: frame.link }
    is_folded = functions[moved.function].kind is :other
    position = if is_folded { builder.enter_group(moved) } else { builder.enter(moved) }
    tallies.push(Tally { frame: position, count: profile.tree.own[at] })
  }

  places = builder.places()
  (builder.finish(tallies), tallies.map(tally => places[tally.frame]))
}

fn by_module(costs: [Cost]) -> List<FoldedCode> {
  var modules = Map<Text?, FoldedCode>()
  for cost in costs {
    module = cost.function.module
    edit code = modules.get_or_insert(module, FoldedCode { module, functions: 0, own: 0 })
    code.functions += 1
    code.own += cost.own
  }

  modules.values().sorted_by(code => code.module else "")
}
