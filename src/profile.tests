import ./recording { Sample }
import ./sketch { recording_of }

// Lists the stacks that the profile holds, with "+" before an inlined frame.
pub fn stacks_of(profile: Profile) -> List<Text> {
  var paths = List<Text>(), stacks = List<Text>()
  for at, frame in profile.tree.frames {
    function = profile.functions[frame.function]
    name = if function.kind is :unknown { "?{function.module else ""}" } else { function.name }
    separator = match frame.link {
      :call => " "
      :inlined => "+"
      :launch => " => "
    }

    paths.push(if frame.parent is some(parent) { "{paths[parent]}{separator}{name}" } else { name })
    if profile.tree.own[at] > 0 { stacks.push("{paths[at]} {profile.tree.own[at]}") }
  }

  stacks
}

test "equal stacks are merged, and inlined functions get frames" {
  profile = Profile.of(recording_of(["main paint+blend min 2", "main 1", "main paint+blend min 3"]))
  expect stacks_of(profile) == ["main 1", "main paint+blend min 5"]
}

test "a function is the same one whether it's called or inlined" {
  profile = Profile.of(recording_of(["paint+blend 1", "blend 1"]))
  expect profile.functions.map(function => function.name) == ["paint", "blend"]
}

test "only the innermost address is looked up as it is" {
  var recording = recording_of(["first second 1"])
  start_of_second = Address(0x1010)
  recording.samples = [Sample { stack: [start_of_second, start_of_second] }]
  expect stacks_of(Profile.of(recording)) == ["first second 1"]
}

test "unknown addresses are grouped by module, and each is remembered" {
  profile = Profile.of(recording_of(["main ?gl ?gl ?net draw 2", "? ?gl 3"]))
  expect stacks_of(profile) == ["main ?gl ?net draw 2", "? ?gl 3"]
  expect profile.unknown == Map.of_pairs([
    (UnknownAddress { module: "gl", offset: Address(8) }, 3),
    (UnknownAddress { module: "net", offset: Address(8) }, 0),
    (UnknownAddress { module: none, offset: Address(8) }, 0),
  ])
}

test "a sample with no stack still counts" {
  expect stacks_of(Profile.of(recording_of(["4"]))) == ["[no stack] 4"]
}
