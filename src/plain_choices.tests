// A slow, plain model of which nodes a graph has, written from the rules in README.md and NOTES.md.
import ./function { Function }
import ./graph { Node }
import ./model {
  Visit, callers_of, distance, fold_stack, function_of, functions_in, is_named, misplaced, other,
  plain_labels, root, total,
}
import ./plain_stacks { Stack }
import ./settings { Settings }

// A node's label, and those of the callers that it's for.
pub data Choice { name: Text, via: List<Text> = [] }

pub fn plain_choices(stacks: [Stack], settings: Settings) -> List<Choice> {
  fifth = copies_fifth(stacks, settings)
  extra = functions_in(stacks).sum(function => vias_of(stacks, settings, function).size - 1)
  var room = settings.max_nodes - extra - fifth, best = List<Choice>()
  var untried = List.filled_by(fifth + 1, more => room + more)
  while not untried.is_empty() {
    choices = choose(stacks, settings, room)
    fits = choices.size <= settings.max_nodes
    if fits and is_finished(choices, settings, room) { return choices }
    if fits { best = choices }
    untried.retain(each => if fits { each > room } else { each < room })
    room = untried.first_where(each => each == room_beside(choices, settings))
      else untried.get(untried.size / 2)
      else function_count(best) + 1
  }

  // That function calls for more copies than fit.
  loop {
    best = choose(stacks, settings, room, earlier: best)
    if is_finished(best, settings, room) { return best }
    room = room_beside(best, settings)
  }
}

fn function_count(choices: [Choice]) -> Int { Set.of(choices.map(choice => choice.name)).size }

fn room_beside(choices: [Choice], settings: Settings) -> Int {
  settings.max_nodes - (choices.size - function_count(choices))
}

fn is_finished(choices: [Choice], settings: Settings, room: Int) -> Bool {
  choices.size == settings.max_nodes or function_count(choices) < room
}

pub fn copies_fifth(stacks: [Stack], settings: Settings) -> Int {
  spare = settings.max_nodes - fewest_nodes(stacks, settings)
  min(spare / 5, settings.max_copies else spare)
}

pub fn fewest_nodes(stacks: [Stack], settings: Settings) -> Int {
  required = never_folded(stacks, settings)
  is_any_left = functions_in(stacks).size > required.size
  required.sum(function => vias_of(stacks, settings, function).size)
    + if is_any_left { 1 } else { 0 }
}

pub fn never_folded(stacks: [Stack], settings: Settings) -> List<Function> {
  functions = functions_in(stacks)
  labels = plain_labels(functions)
  functions.filter(function => {
    function.kind is :unknown
      or is_named(function, settings.keep + settings.split)
      or functions.any(callee => vias_of(stacks, settings, callee).has([labels[function]]))
  })
}

pub fn always_folded(stacks: [Stack], settings: Settings) -> List<Function> {
  required = never_folded(stacks, settings)
  functions_in(stacks).filter(function => {
    settings.fold.any(module => module == function.module) and not required.has(function)
  })
}

// The nodes that a function has if it's kept, apart from automatic copies.
fn vias_of(stacks: [Stack], settings: Settings, function: Function) -> List<List<Text>> {
  if not is_named(function, settings.split) { return [[]] }
  labels = plain_labels(functions_in(stacks))
  var samples = Map<Text, Int>()
  for stack in stacks {
    for caller in Set.of(direct_callers(stack, function, labels)) {
      samples.get_or_insert(caller, 0) += stack.count
    }
  }

  var vias = List<List<Text>>()
  for caller, count in samples {
    vias.push_unique(if is_worth_a_node(count, stacks, settings) { [caller] } else { [] })
  }

  vias
}

// The caller of each of the function's calls on the recorded stack, outermost first.
pub fn direct_callers(stack: Stack, function: Function, labels: Map<Function, Text>) -> List<Text> {
  var callers = List<Text>(), caller: Text = root
  for frame in stack.frames {
    if frame.function == function { callers.push(caller) }
    caller = labels[frame.function]
  }

  callers
}

pub fn inclusive(stacks: [Stack], function: Function) -> Int {
  through = stacks.filter(stack => stack.frames.any(frame => frame.function == function))
  through.sum(stack => stack.count)
}

pub fn own(stacks: [Stack], function: Function) -> Int {
  stacks.filter(stack => stack.frames.last()?.function == function).sum(stack => stack.count)
}

pub fn is_worth_a_node(samples: Int, stacks: [Stack], settings: Settings) -> Bool {
  samples * 100_000 >= stacks.sum(stack => stack.count) * settings.min_percent.units
}

// The copies have their whole fifth, even if that takes the nodes over the limit. But if `earlier`
// is given, its copies go first, and there's only the room that the functions leave.
pub fn choose(
  stacks: [Stack],
  settings: Settings,
  room_for_functions: Int,
  earlier: [Choice]? = none,
) -> List<Choice> {
  kept = functions_to_keep(stacks, settings, room_for_functions)
  labels = plain_labels(functions_in(stacks))
  names = kept.map(function => labels[function])
  split = kept.filter(function => is_named(function, settings.split)).map(each => labels[each])
  visits = visits_by_name(stacks, kept, split)
  var choices = kept.flat_map(function => {
    vias_of(stacks, settings, function).map(via => Choice { name: labels[function], via })
  })

  left = min(settings.max_nodes - choices.size, settings.max_copies else settings.max_nodes)
  most_nodes = choices.size
    + if earlier is none { max(left, copies_fifth(stacks, settings)) } else { left }
  for choice in earlier else [] {
    is_automatic = not choice.via.is_empty() and not split.has(choice.name)
    if is_automatic and names.has(choice.name) { copy_if_mixed(edit choices, visits, choice) }
  }

  loop {
    // Ties go to the older node, the shorter chain, the rarer callers and the costlier callers.
    var best: Candidate? = none
    for choice in choices.filter(each => not split.has(each.name)) {
      candidates = candidates_in(visits_to(choice, choices, visits), choice.name)
        .sorted_by(each => (each.via.size, each.samples, ranks(each.via, names)))
      for candidate in candidates {
        fits = choices.size + candidate.via.size <= most_nodes
        is_better = candidate.misplaced * (best?.via.size else 1)
          > (best?.misplaced else 0) * candidate.via.size
        if fits and is_better and is_worth_a_node(candidate.misplaced, stacks, settings) {
          best = candidate
        }
      }
    }

    chosen = best
      else return choices.sorted_by(each => (ranks([each.name], names), ranks(each.via, names)))
    copy_chain(edit choices, visits, chosen, split)
  }
}

fn visits_by_name(stacks: [Stack], kept: [Function], split: [Text]) -> Map<Text, List<Visit>> {
  labels = plain_labels(functions_in(stacks))
  var visits = Map<Text, List<Visit>>()
  for stack in stacks {
    folded = fold_stack(stack, kept, labels).map(((name, _)) => name)
    for name in Set.of(folded) {
      innermost = folded.find_last_where(each => each == name) else panic("it's on the stack")
      callee: Text? = folded.get(innermost + 1)
      visit = Visit { callers: callers_of(folded, name, split), callee, count: stack.count }
      visits.get_or_insert(name, []).push(visit)
    }
  }

  visits
}

// The further copies that would be worth making in a graph with these nodes, if it had room.
pub fn unmade_copies(stacks: [Stack], settings: Settings, nodes: [Node]) -> List<Choice> {
  split = nodes.filter(node => node.split is not none).map(node => "{node.shown_name()}")
  visits = visits_by_name(stacks, nodes.map(node => function_of(node)), split)
  choices = nodes.map(node => Choice { name: node.shown_name(), via: node.via else [] })
  choices
    .filter(choice => not split.has(choice.name))
    .flat_map(choice => candidates_in(visits_to(choice, choices, visits), choice.name))
    .filter(each => each.misplaced > 0 and is_worth_a_node(each.misplaced, stacks, settings))
    .map(each => Choice { name: each.name, via: each.via })
}

// Costliest first, and then [other] if it's needed.
fn functions_to_keep(stacks: [Stack], settings: Settings, room: Int) -> List<Function> {
  all = functions_in(stacks).sorted_by(function => {
    (-inclusive(stacks, function), -own(stacks, function), function.module else "", function.name)
  })

  required = never_folded(stacks, settings)
  var kept = all.filter(function => {
    required.has(function) or is_worth_a_node(inclusive(stacks, function), stacks, settings)
  })

  away = always_folded(stacks, settings)
  if away.is_empty() and all.size <= room and kept.size >= all.size - 1 { return all }
  kept.retain(function => not away.has(function))
  while kept.size >= room {
    kept.remove(kept.find_last_where(function => not required.has(function)) else panic("no room"))
  }

  kept.push(other)
  kept
}

fn ranks(callers: [Text], names: [Text]) -> List<Int> {
  callers.map(name => names.find(name) else -1)
}

data Candidate { name: Text, via: List<Text>, samples: Int, misplaced: Int }

// Every chain of callers whose outcomes differ from the other callers' by at least a tenth.
fn candidates_in(all: [Visit], name: Str) -> List<Candidate> {
  var chains = Set<List<Text>>()
  for visit in all {
    for length in 1..=visit.callers.size { chains.add(copy visit.callers[..length]) }
  }

  chains.keys().filter_map(via => {
    part = all.filter(visit => is_via(visit.callers, via))
    if 5 * distance(part, all) < total(part) * (total(all) - total(part)) { return none }
    Candidate { name, via, samples: total(part), misplaced: misplaced(part, all) }
  })
}

// Copies the function, and each caller along its chain that would mix these samples with others.
fn copy_chain(
  edit choices: List<Choice>,
  visits: Map<Text, List<Visit>>,
  chosen: Candidate,
  split: [Text],
) {
  for step in 0..chosen.via.size {
    name = if step == 0 { chosen.name } else { chosen.via[step - 1] }
    if split.has(name) { continue }
    copy_if_mixed(edit choices, visits, Choice { name, via: copy chosen.via[step..] })
  }
}

fn copy_if_mixed(edit choices: List<Choice>, visits: Map<Text, List<Visit>>, choice: Choice) {
  mixed = visits_to(choice_for(choice.name, choice.via, choices), choices, visits)
  if 0 < mixed.count(visit => is_via(visit.callers, choice.via)) < mixed.size {
    choices.push(choice)
  }
}

fn visits_to(choice: Choice, choices: [Choice], visits: Map<Text, List<Visit>>) -> List<Visit> {
  visits[choice.name].filter(visit => choice_for(choice.name, visit.callers, choices) == choice)
}

fn choice_for(name: Str, callers: [Text], choices: [Choice]) -> Choice {
  matching = choices.filter(choice => choice.name == name and is_via(callers, choice.via))
  matching.max_by(choice => choice.via.size) else panic("{name} has no node")
}

fn is_via(callers: [Text], via: [Text]) -> Bool { callers.first_items(via.size) == via }
