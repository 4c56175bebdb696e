import ./sketch { recording_of, stacks_in }

fn folding_of(
  lines: [Text],
  room: Int = 100,
  min_samples: Int = 0,
  modules: [Text] = [],
) -> Folding {
  fold(Profile.of(recording_of(lines)), Set(), Set.of(modules), room, min_samples)
}

fn stacks_of(folding: Folding) -> List<Text> { stacks_in(folding.tree, folding.functions) }

test "minor functions become one, and a run of them becomes one frame" {
  folding = folding_of(["main a b c 1", "main d hot 1", "main hot 8"], min_samples: 2)
  expect stacks_of(folding) == ["main [other] 1", "main [other] hot 1", "main hot 8"]
  expect folding.folded == [FoldedCode { module: "app", functions: 4, own: 1 }]
}

test "a function exactly at the threshold is kept" {
  expect stacks_of(folding_of(["a 2", "b 1", "c 1"], min_samples: 2)) == ["a 2", "[other] 2"]
}

test "a single minor function keeps its name" {
  expect stacks_of(folding_of(["a 9", "b 1"], min_samples: 2)) == ["a 9", "b 1"]
}

test "the costliest functions get the room, and ties go by own samples and then by name" {
  lines: List<Text> = ["d 2", "c 2", "a b 2", "e 3"]
  expect folding_of(lines, room: 5).functions.map(f => f.name) == ["e", "b", "c", "d", "a"]
  expect folding_of(lines, room: 4).functions.map(f => f.name) == ["e", "b", "c", "[other]"]
  expect stacks_of(folding_of(lines, room: 1)) == ["[other] 9"]
}

test "recursion doesn't make a function look costlier" {
  expect stacks_of(folding_of(["r r r r 2", "a 3", "b 1"], room: 2)) == ["[other] 3", "a 3"]
}

test "unknown code is kept, however small" {
  folding = folding_of(["main ?gl 1", "main ?net 1", "main hot 98"], room: 3, min_samples: 50)
  expect stacks_of(folding) == ["[other] 98", "[other] ?gl 1", "[other] ?net 1"]
}

test "a module's function is folded even if it's alone, and takes a single minor one with it" {
  expect stacks_of(folding_of(["a 2", "b@gl 9"], modules: ["gl"])) == ["a 2", "[other] 9"]
  expect stacks_of(folding_of(["a 2", "b@gl 9", "c 1"], min_samples: 2, modules: ["gl"]))
    == ["a 2", "[other] 10"]
}

test "a folded module's unknown code is kept" {
  folding = folding_of(["main draw@gl ?gl 5", "main ?gl draw@gl 3"], modules: ["gl"])
  expect stacks_of(folding) == ["main [other] ?gl 5", "main ?gl [other] 3"]
  expect folding.folded == [FoldedCode { module: "gl", functions: 1, own: 3 }]
}

test "a single minor function keeps its name if the modules have nothing to fold" {
  folding = folding_of(["a ?gl 9", "b 1", "5"], min_samples: 2, modules: ["gl", "net", ""])
  expect stacks_of(folding) == ["a ?gl 9", "b 1", "[no stack] 5"]
}
