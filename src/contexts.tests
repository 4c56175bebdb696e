import ./profile { Profile }
import ./sketch { recording_of }

fn describe(
  lines: [Text],
  anchor: Anchor = :outermost,
  node_of_frame: [Size]? = none,
) -> List<Text> {
  profile = Profile.of(recording_of(lines))
  (tree, function_count) = (profile.tree, profile.functions.size)
  one_node = List<Size>.filled(tree.frames.size, 0)
  recursion = Recursion.of(tree, function_count)
  contexts = Contexts.for_losses(tree, recursion, anchor, node_of_frame else one_node[..])

  // With no nodes to tell frames apart, copies are chosen from the same contexts.
  if anchor is :outermost and node_of_frame is none {
    expect Contexts.for_copies(tree, function_count) == contexts
  }

  var paths = List<Text>(), descriptions = List<Text>()
  for at, context in contexts.all {
    name = profile.functions[context.function].name
    paths.push(if context.caller is some(caller) { "{paths[caller]} {name}" } else { name })
    outcomes = context.outcomes.map(outcome => {
      callee = if outcome.callee is some(id) { profile.functions[id].name } else { "self" }
      "{callee} {outcome.samples}"
    })

    descriptions.push("{paths[at]}: {outcomes.join(", ")}")
  }

  descriptions
}

test "a function has a context for each chain of callers" {
  expect describe(["a f 1", "a f x 2", "b f 3"])
    == ["a: f 3", "a f: self 1, x 2", "a f x: self 2", "b: f 3", "b f: self 3"]
}

test "a recursive function's outcome is what its innermost call did" {
  expect describe(["f f f x 2", "f x 1", "f f 4"]) == ["f: self 4, x 3", "f x: self 3"]
}

test "recursion through another function goes back to the outer context" {
  expect describe(["f g f x 2", "f g y 1", "f g f g 4"])
    == ["f: g 5, x 2", "f g: self 4, f 2, y 1", "f x: self 2", "f g y: self 1"]
}

test "anchored at the innermost call, a sample is in that call's context alone" {
  expect describe(["f g f x 2", "f g 1"], :innermost)
    == ["f: g 1", "f g: self 1, f 2", "f g f: x 2", "f g f x: self 2"]
}

test "if calls are numbered, a sample is in the context of each" {
  expect describe(["f g f x 2", "f g 1"], :numbered)
    == ["f: g 3", "f g: self 1, f 2", "f g f: x 2", "f g f x: self 2"]
}

test "an inner call in another node has its own outcomes, and the outermost call's callers" {
  nodes: List<Size> = [0, 1, 2, 3, 4]
  expect describe(["a f g f x 2", "a f g 1"], :outermost, nodes[..])
    == ["a: f 3", "a f: g 1", "a f g: self 1, f 2", "a f: x 2", "a f x: self 2"]
}
