fn labels(functions: [(Str, Str)]) -> List<Text> {
  listed = functions.map(((name, module)) => Function { name, module, kind: :function })
  found = labels_of(listed)
  expect labels_of(listed.reversed()) == found
  listed.map(function => found[function])
}

test "only a shared name gets its module" {
  expect labels([("init", "gl"), ("main", "app"), ("init", "app")])
    == ["init (gl)", "main", "init (app)"]
}

test "a function can't pass for the start of the stack, or for its caller's own code" {
  expect labels([("[root]", "app"), ("[self]", "app")]) == ["[root] (app)", "[self] (app)"]
}

test "a name that looks like another function's label is still told from it" {
  expect labels([("init (gl)", "app"), ("init", "gl"), ("init", "net")])
    == ["init (gl)", "init (gl)'", "init (net)"]
}
