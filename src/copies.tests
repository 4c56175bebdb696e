import ./contexts { Contexts }
import ./profile { Profile }
import ./sketch { recording_of }

// Lists each copy as its function and then its callers, nearest first.
fn copies_of(lines: [Text], room: Size = 100, min_misplaced: Int = 0) -> List<Text> {
  profile = Profile.of(recording_of(lines))
  names = profile.functions.map(function => function.name)
  contexts = Contexts.for_copies(profile.tree, names.size).all
  make_copies(contexts, names.size, [], room, min_misplaced)
    .filter(variant => not variant.via.is_empty())
    .map(variant => {
      callers = variant.via.map(caller => if caller is some(id) { names[id] } else { "start" })
      "{names[variant.function]} {callers.join(" ")}"
    })
}

test "only a function that depends on its caller is copied" {
  expect copies_of(["a f x 60", "b f y 40", "a g x 5", "b g x 9"]) == ["f b"]
  expect copies_of(["a f x 60", "f 40"]) == ["f start"]
}

test "a function can get several copies" {
  expect copies_of(["a f x 50", "b f y 30", "c f z 20"]) == ["f a", "f c"]
}

test "the strongest dependence gets the room" {
  expect copies_of(["a f x 6", "b f y 4", "a g x 60", "b g y 40"], room: 1) == ["g b"]
}

test "the shared callers along a copy's chain are copied too, if they all fit" {
  lines: List<Text> = ["a post => loop run x 60", "b post => loop run y 40"]
  expect copies_of(lines, room: 3) == ["post b", "loop post b", "run loop post b"]
  expect copies_of(lines, room: 2).is_empty()
}

test "two copies share the copies of the callers in between" {
  expect copies_of(["a w f x 60", "b w f y 40", "a w g x 60", "b w g y 40"])
    == ["w b", "f w b", "g w b"]
}

test "a recursive function is copied by its outermost caller" {
  expect copies_of(["a f f f x 60", "b f f f y 40"]) == ["f b"]
}

test "a small or slight difference isn't worth a copy" {
  expect copies_of(["a f x 60", "b f y 40"], min_misplaced: 24) == ["f b"]
  expect copies_of(["a f x 60", "b f y 40"], min_misplaced: 25).is_empty()
  expect copies_of(["a f x 5500", "a f y 4500", "b f x 450", "b f y 550"]) == ["f b"]
  expect copies_of(["a f x 5400", "a f y 4600", "b f x 450", "b f y 550"]).is_empty()
}
