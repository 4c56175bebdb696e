// Folds a profile's minor functions together, into one called [other].
import json { Json }
import ./call_tree { Builder, CallTree, Frame, Tally }
import ./function { Function }
import ./profile { Profile }

pub data Folding {
  functions: List<Function>,  // those that are kept, costliest first, and [other] if there is one
  tree: CallTree,
  folded: List<FoldedCode>,
  ranked: List<Function>,  // all of the profile's functions, costliest first
  frame_of: List<Size>,    // the frame that each of the profile's frames became
}

// How many of a module's functions were folded, and how many samples stopped in them.
pub data FoldedCode { module: Text?, functions: Int, own: Int }

pub FoldedCode is Json { own as "self" }

pub const other = Function { name: "[other]", module: none, kind: :other }

// The fewest functions that a profile can be folded into. Unknown code is never folded.
pub fn least_room(profile: Profile) -> Int {
  unknown = profile.functions.count(function => function.kind is :unknown)
  unknown + if unknown < profile.functions.size { 1 } else { 0 }
}

// Keeps the costliest functions that fit in `room` and are on at least `min_samples` stacks.
pub fn fold(profile: Profile, room: Int, min_samples: Int) -> Folding {
  require room >= least_room(profile)
  claim result.functions.size <= room
  claim result.tree.own.sum() == profile.tree.own.sum()
  claim every function in profile.functions {
    if function.kind is :unknown { result.functions.has(function) }
  }

  costs = costs_of(profile)
  unknown = costs.filter(cost => cost.function.kind is :unknown)
  named = costliest_first(costs.filter(cost => cost.function.kind is not :unknown))
  major_count = named.count(cost => cost.inclusive >= min_samples)
  kept_count = how_many_to_keep(named.size, major_count, room - unknown.size)

  var functions = costliest_first(unknown + named[..kept_count]).map(cost => cost.function)
  if kept_count < named.size { functions.push(other) }

  (tree, frame_of) = fold_tree(profile, functions)
  Folding {
    functions,
    tree,
    folded: by_module(named[kept_count..]),
    ranked: costliest_first(costs).map(cost => cost.function),
    frame_of,
  }
}

data Cost { function: Function, inclusive: Int, own: Int }

fn costs_of(profile: Profile) -> List<Cost> {
  claim result.map(cost => cost.function) == profile.functions

  keys = profile.tree.frames.map(frame => frame.function)
  inclusive = profile.tree.inclusive_by_key(keys, profile.functions.size)
  own = profile.tree.own_by_key(keys, profile.functions.size)
  List.filled_by(profile.functions.size, id => {
    Cost { function: profile.functions[id], inclusive: inclusive[id], own: own[id] }
  })
}

// Ties go by name, so that the order of a recording's samples doesn't matter.
fn costliest_first(costs: [Cost]) -> List<Cost> {
  costs.sorted_by(cost => {
    function = cost.function
    (-cost.inclusive, -cost.own, function.module else "", function.name, function.kind.name)
  })
}

fn how_many_to_keep(count: Size, major_count: Size, room: Int) -> Size {
  // Folding one function alone would lose its name and save nothing.
  if count <= room and count - major_count <= 1 { return count }
  min(major_count, room - 1)
}

// Rebuilds the tree for `functions`. Any that it lacks become its last, which is then [other].
// Also returns where each frame went.
fn fold_tree(profile: Profile, functions: [Function]) -> (CallTree, List<Size>) {
  claim result.0.own.sum() == profile.tree.own.sum()

  var positions = Map<Function, Size>()
  for at, function in functions { positions[function] = at }
  new_ids = profile.functions.map(function => positions.get(function) else functions.size - 1)

  var builder = Builder.new(), tallies = List<Tally>()
  for at, frame in profile.tree.frames {
    parent = frame.parent.map(parent_at => tallies[parent_at].frame)
    moved = Frame { parent, function: new_ids[frame.function], link: frame.link }
    is_folded = functions[moved.function].kind is :other
    position = if is_folded { builder.enter_group(moved) } else { builder.enter(moved) }
    tallies.push(Tally { frame: position, count: profile.tree.own[at] })
  }

  places = builder.places()
  (builder.finish(tallies), tallies.map(tally => places[tally.frame]))
}

fn by_module(costs: [Cost]) -> List<FoldedCode> {
  var modules = Map<Text?, FoldedCode>()
  for cost in costs {
    module = cost.function.module
    edit code = modules.get_or_insert(module, FoldedCode { module, functions: 0, own: 0 })
    code.functions += 1
    code.own += cost.own
  }

  modules.values().sorted_by(code => code.module else "")
}
