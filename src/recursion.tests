import ./profile { Profile }
import ./sketch { recording_of }

// The frames are f, g, f, f and x, then y under that g, and then h and f under the first f.
fn sample_recursion() -> Recursion {
  profile = Profile.of(recording_of(["f g f f x 1", "f g f 2", "f g y 4", "f h f 8", "f h 16"]))
  Recursion.of(profile.tree, profile.functions.size)
}

test "a call is numbered by the calls of its function that it's inside" {
  recursion = sample_recursion()
  expect recursion.outer_calls == [none, none, 0, 2, none, none, none, 0]
  expect recursion.call_numbers == [1, 1, 2, 3, 1, 1, 1, 2]
}

test "samples that come back to a function don't leave its outer call" {
  expect sample_recursion().leaving == [31, 4, 3, 0, 1, 4, 16, 8]
}
