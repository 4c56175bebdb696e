import ./contexts { Contexts }
import ./profile { Profile }
import ./sketch { recording_of }

// Describes the strongest dependence of the function "f".
fn describe(lines: [Text]) -> Text {
  profile = Profile.of(recording_of(lines))
  names = profile.functions.map(function => function.name)
  contexts = Contexts.for_copies(profile.tree, names.size).all
  members =
    List<Size>.filled_by(contexts.size, at => at).filter(at => names[contexts[at].function] == "f")
  found = search_callers(contexts, members, :report).strongest else return "none"
  via = found.via.map(caller => if caller is some(id) { names[id] } else { "start" }).join(" ")
  callee = if found.callee is some(id) { names[id] } else { "self" }
  "via {via}: {found.misplaced} of {found.samples}, {callee} {found.actual} not {found.implied}"
}

test "callers that share a function's proportions lose nothing" {
  expect describe(["a f x 10", "a f 20", "b f x 1", "b f 2"]) == "none"
  expect describe(["a f x 10", "a f y 20"]) == "none"
}

test "of two callers that differ, the rarer is named" {
  expect describe(["a f x 60", "b f y 40"]) == "via b: 24 of 40, y 40 not 16"
  expect describe(["a f x 60", "f 40"]) == "via start: 24 of 40, self 40 not 16"
}

test "a caller that behaves as the average does isn't named" {
  expect describe(["a f x 9", "a f y 9", "b f x 2", "c f y 2"]) == "via b: 1 of 2, x 2 not 1"
}

test "a dependence is found behind shared callers" {
  expect describe(["m a w v f x 60", "m b w v f y 40"]) == "via v w b: 24 of 40, y 40 not 16"
}

test "a weak dependence on the nearest caller doesn't hide a strong one further back" {
  expect describe(["a w f x 59", "b w f y 40", "c f x 1"]) == "via w b: 24 of 40, y 40 not 16"
}

test "a loss of less than one sample is still reported" {
  expect describe(["a f x 1000", "a f y 999", "b f x 1", "b f y 1"]) == "via b: 1 of 2, y 1 not 0"
}

test "the largest counts don't overflow" {
  expect describe(["a f x 4611686018427387904", "b f y 4611686018427387903"])
    .starts_with("via b: 2305843009213693952 of ")
}
