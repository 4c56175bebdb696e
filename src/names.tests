const functions: List<Function> = [
  Function { name: "init", module: "app", kind: :function },
  Function { name: "init", module: "gl", kind: :function },
  Function { name: "load", module: "gl", kind: :function },
  Function { name: "load (gl)", module: "app", kind: :function },
  Function { name: "[no stack]", module: none, kind: :function },
  Function { name: "[other]", module: "app", kind: :function },
  Function { name: "[other]", module: none, kind: :other },
  Function { name: "[unknown in gl]", module: "gl", kind: :unknown },
]

fn positions_of(name: Text) -> List<Int> {
  named_functions(functions, [name]).filter_map(function => functions.find(function))
}

test "a name matches in every module, unless it gives one" {
  expect positions_of("init") == [0, 1]
  expect positions_of("init (gl)") == [1]
  expect positions_of("load (gl)") == [2, 3]
  expect positions_of(each("", "ini", "Init", "init (net)", "init,load", "load (gl)'")).is_empty()
}

test "unknown code and [other] never match, but a function with such a name does" {
  expect positions_of(each("[unknown in gl]", "[unknown in gl] (gl)")).is_empty()
  expect positions_of("[other]") == [5]
  expect positions_of("[no stack]") == [4]
}

test "each name that matches nothing is listed once, in byte order" {
  not_utf8 = system.decode_file_name([0x80])
  expect unmatched_names(functions, ["é", "b", "init", not_utf8, "Z", "b", "init (app)"])
    == ["Z", "b", not_utf8, "é"]
}
