// Works out how the recursive calls in a call tree nest.
import ./call_tree { CallTree }

// Each list has an item for each frame.
pub data Recursion {
  outer_calls: List<Size?>,  // the nearest frame that leads to it and has the same function
  call_numbers: List<Size>,  // how many calls of its function are on its stack, itself included
  leaving: List<Int>,        // the samples through it that don't come back to its caller's function
}

pub fn Recursion.of(tree: CallTree, function_count: Size) -> Recursion {
  claim result.outer_calls.size == tree.frames.size
  claim every at, outer in result.outer_calls {
    (outer else -1) == tree.innermost_call(tree.frames[at].function, at, at)
  }

  outer_calls = tree.outer_calls(function_count)
  var call_numbers = List<Size>.filled(tree.frames.size, 1)
  var leaving = List.filled_by(tree.frames.size, at => tree.samples_through(at))

  // The frames are in depth-first order, so an outer call's latest child leads to the current
  // frame.
  var latest_child = List<Size>.filled(tree.frames.size, 0)
  for at, frame in tree.frames {
    if frame.parent is some(parent) { latest_child[parent] = at }
    outer = outer_calls[at] else continue
    call_numbers[at] = call_numbers[outer] + 1
    leaving[latest_child[outer]] -= tree.samples_through(at)
  }

  Recursion { outer_calls, call_numbers, leaving }
}
