type FunctionId = Int where 0 <= it < 4

// The outermost frame comes first.
data Stack { functions: List<FunctionId>, count: u8 } where not functions.is_empty()

fn tree_of(stacks: [Stack]) -> CallTree {
  var builder = Builder.new(), tallies = List<Tally>()
  for stack in stacks {
    var top: Size? = none
    for function in stack.functions {
      top = builder.enter(Frame { parent: top, function, link: :call })
    }

    tallies.push(Tally { frame: top else panic("a stack isn't empty"), count: stack.count })
  }

  builder.finish(tallies)
}

test "a recursive function's samples count once" {
  tree = tree_of([
    Stack { functions: [0, 1, 1, 2, 1], count: 5 },
    Stack { functions: [3], count: 1 },
    Stack { functions: [0, 1, 2], count: 2 },
  ])
  keys = tree.frames.map(frame => frame.function)
  expect keys == [0, 1, 1, 2, 1, 2, 3]
  expect tree.own_by_key(keys, 4) == [0, 5, 2, 1]
  expect tree.inclusive_by_key(keys, 4) == [7, 7, 7, 1]
}

test "the counts are those of the plain stacks" (stacks: List<Stack>) {
  tree = tree_of(stacks)
  keys = tree.frames.map(frame => frame.function)
  expect tree.total() == stacks.sum(stack => Int(stack.count))
  for function in 0..4 {
    expect tree.own_by_key(keys, 4)[function]
      == stacks.filter(stack => stack.functions.last() == function).sum(stack => Int(stack.count))
    expect tree.inclusive_by_key(keys, 4)[function]
      == stacks.filter(stack => stack.functions.has(function)).sum(stack => Int(stack.count))
  }
}

// Each function has a key for its calls by function 0, and another for the rest.
fn key_of(function: Size, caller: Size?) -> Size {
  2 * function + if caller == 0 { 1 } else { 0 }
}

test "of a function's keys, a sample counts for its innermost call's" (stacks: List<Stack>) {
  tree = tree_of(stacks)
  keys = tree.frames.map(frame => {
    key_of(frame.function, frame.parent.map(parent => tree.frames[parent].function))
  })

  var expected = List.filled(8, 0)
  for stack in stacks {
    for function in 0..4 {
      at = stack.functions.find_last_where(each => each == function) else continue
      expected[key_of(function, stack.functions.get(at - 1))] += Int(stack.count)
    }
  }

  expect tree.innermost_by_key(keys, 8, 4) == expected
}
