import random
import ./drawn { draw_recording }
import ./plain_stacks { plain_stacks }
import ./recording { Invalid, Sample }
import ./sketch { recording_of, stacks_in }

fn stacks_of(profile: Profile) -> List<Text> { stacks_in(profile.tree, profile.functions) }

test "equal stacks are merged, and inlined functions get frames" {
  profile = Profile.of(recording_of(["main paint+blend min 2", "main 1", "main paint+blend min 3"]))
  expect stacks_of(profile) == ["main 1", "main paint+blend min 5"]
}

test "a function is the same one whether it's called or inlined" {
  profile = Profile.of(recording_of(["paint+blend 1", "blend 1"]))
  expect profile.functions.map(function => function.name) == ["paint", "blend"]
}

test "only the innermost address is looked up as it is" {
  var recording = recording_of(["first second 1"])
  start_of_second = Address(0x1010)
  recording.samples = [Sample { stack: [start_of_second, start_of_second] }]
  expect stacks_of(Profile.of(recording)) == ["first second 1"]
}

test "unknown addresses are grouped by module, and each is remembered" {
  profile = Profile.of(recording_of(["main ?gl ?gl ?net draw 2", "? ?gl 3"]))
  expect stacks_of(profile) == ["main ?gl ?net draw 2", "? ?gl 3"]
  expect profile.unknown == Map.of_pairs([
    (UnknownAddress { module: "gl", offset: Address(8) }, 3),
    (UnknownAddress { module: "net", offset: Address(8) }, 0),
    (UnknownAddress { module: none, offset: Address(8) }, 0),
  ])
}

test "a sample with no stack still counts" {
  expect stacks_of(Profile.of(recording_of(["4"]))) == ["[no stack] 4"]
}

test "a worker's stack goes on from the one that launched its task" {
  lines: List<Text> = [
    "main load => loop decode => loop scale 2",
    "main paint => loop scale 3",
    "loop 4",
  ]
  expect stacks_of(Profile.of(recording_of(lines))).join("\n") == lines.join("\n")
}

test "tasks can be listed in any order, and be shared by samples" {
  var recording = recording_of(["main => parse => lex 2"])
  recording.tasks.reverse()
  recording.samples.push(Sample { stack: recording.samples[0].stack, task: 0 })
  recording.samples.push(Sample { stack: recording.samples[0].stack, task: 1 })
  expect stacks_of(Profile.of(recording)) == ["main => parse => lex 3", "main => lex 1"]
}

test "a launch is kept between unknown frames, and beside a missing stack" {
  expect stacks_of(Profile.of(recording_of(["?gl => ?gl 1", "main => => job 2", "main => 3"])))
    == ["?gl => ?gl 1", "main => job 2", "main => [no stack] 3"]
}

test "a launch that wasn't recorded leaves the rest of the chain joined" {
  var recording = recording_of(["main => parse => lex 2", "main => lex 3"])
  _ = recording.tasks.remove(0)
  profile = Profile.of(recording)
  expect stacks_of(profile) == ["parse => lex 2", "main => lex 3"]
  expect profile.unjoined == 2
}

test "a cycle of tasks, or a repeated id, is refused" {
  var recording = recording_of(["a => b => c 1"])
  recording.tasks[0].parent = 1
  expect Profile.of(recording) fails Invalid { reason: "task 1 launched itself" }
  recording.tasks[0].id = 1
  expect Profile.of(recording) fails Invalid { reason: "two tasks have the id 1" }
}

test "a drawn recording's tree holds just its joined stacks" (seed: u64) {
  var rng = random.new(seed)
  recording = draw_recording(edit rng)
  stacks = plain_stacks(recording)
  var expected = Map<List<(Function, Link)>, Int>()
  for stack in stacks {
    var path = List<(Function, Link)>()
    for frame in stack.frames {
      is_in_run = frame.function.kind is :unknown and path.last()?.0 == frame.function
      if not is_in_run or frame.link is :launch { path.push((frame.function, frame.link)) }
    }

    expected.get_or_insert(path, 0) += stack.count
  }

  profile = Profile.of(recording)
  var paths = List<List<(Function, Link)>>(), actual = Map<List<(Function, Link)>, Int>()
  for at, frame in profile.tree.frames {
    paths.push(if frame.parent is some(parent) { paths[parent] } else { [] })
    paths[at].push((profile.functions[frame.function], frame.link))
    if profile.tree.own[at] > 0 { actual[paths[at]] = profile.tree.own[at] }
  }

  expect actual == expected
  expect profile.unjoined == stacks.filter(stack => stack.is_unjoined).sum(stack => stack.count)
}
