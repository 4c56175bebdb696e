// Which automatic copies are made, and what the report says where a caller mixes them again.
import server/scenarios { run_command, write_file }
import /src/losses { Loss }
import /src/main { expect_report, expect_reports, recording_text, saved_graph, with_tool }

test "the report shows the context that's lost, until a copy keeps it" with scenarios {
  with_tool(() => {
    write_file("c.json", recording_text(["a f x 60", "b f y 40"]))
    lossy = run_command("c.json -o out --max-copies 0")
    expect lossy.stdout.starts_with("c.json -> c.graph.json\n100 samples in 5 nodes\n")
    expect lossy.stdout.contains("f <- b")
    expect saved_graph("out/c.graph.json").lost == [
      Loss {
        node: 0,
        call: :outermost,
        via: ["b"],
        samples: 40,
        misplaced: 24,
        callee: "y",
        actual: 40,
        implied: 16,
      },
    ]

    expect run_command("c.json -o out").stdout.contains("100 samples in 6 nodes")
    expect saved_graph("out/c.graph.json").lost.is_empty()
  })
}

test "callers get a copy if they differ by a tenth, and a loss if they differ by less"
    with scenarios {
  recordings: List<(Str, List<Text>)> = [
    ("tenth.json", ["a f x 5500", "a f y 4500", "b f x 450", "b f y 550"]),
    ("less.json", ["a f x 5499", "a f y 4501", "b f x 450", "b f y 550"]),
  ]
  expected = """
    tenth.json -> tenth.graph.json
    11,000 samples in 6 nodes

    Copies that keep their callers apart:
    inclusive  self  function <- callers
        1,000     0  f <- b

    No lost calling context was found.

    less.json -> less.graph.json
    11,000 samples in 5 nodes

    Calling context that the graph loses:
    misplaced     of  actual  implied  in  function <- callers
           91  1,000     550      459  y   f <- b


    """
  expect_reports(recordings, "", expected)
}

test "a worker's job is copied for its launcher, unless both threads run the same loop"
    with scenarios {
  recordings: List<(Str, List<Text>)> = [
    ("workers.json", ["main A Post => Worker Job x 60", "main B Post => Worker Job y 40"]),
    (
      "loop.json",
      ["main Run A Post => Worker Run Job x 60", "main Run B Post => Worker Run Job y 40"],
    ),
  ]
  expected = """
    workers.json -> workers.graph.json
    100 samples in 11 nodes

    Copies that keep their callers apart:
    inclusive  self  function <- callers
           40     0  Job <- Worker <- Post <- B
           40     0  Post <- B
           40     0  Worker <- Post <- B

    No lost calling context was found.

    loop.json -> loop.graph.json
    100 samples in 9 nodes

    Calling context that the graph loses:
    misplaced  of  actual  implied  in  function <- callers
           24  40      40       16  y   Job (innermost) <- Run <- Worker <- Post <- B


    """
  expect_reports(recordings, "", expected)
}

// On the first stack, it's `c` that called the `f` that called `g`.
test "a copy's name goes by the outermost call of a caller that isn't split" with scenarios {
  lines: List<Text> = ["b f c f g x 100", "c f b f g y 100"]
  expected = """
    200 samples in 8 nodes

    Copies that keep their callers apart:
    inclusive  self  function <- callers
          100     0  f <- b
          100     0  g <- f <- b

    Copies that a shared caller mixes again:
    samples  function  caller
        200  f         b
        200  f         c
    """
  expect_report(lines, "", expected)
}

// A pool whose three jobs each depend on its caller. Their four copies need room for five.
fn pool() -> List<Text> {
  var lines: List<Text> = ["A Run 1000", "B Run z 1000"]
  for job in 0..3 { lines.extend(["A Run g{job} x 100", "B Run g{job} y 100"]) }
  lines
}

test "the copies that fit in their fifth are made, and the spare nodes go to functions"
    with scenarios {
  var lines = pool()
  for minor in 0..40 { lines.push("m{minor} 5") }
  (max_nodes, folded) = each((30, 24), (40, 14), (45, 9), (50, 4))
  expected = """
    2,800 samples in {max_nodes} nodes
    Folded into [other]: {folded} functions, {5 * folded} self samples

    Copies that keep their callers apart:
    inclusive   self  function <- callers
        1,300  1,000  Run <- A
          100      0  g0 <- Run <- A
          100      0  g1 <- Run <- A
          100      0  g2 <- Run <- A

    No lost calling context was found.
    """
  expect_report(lines, "--max-nodes {max_nodes}", expected)
}

test "a copy needs room for a node per caller in its name, even one that it shares" with scenarios {
  expected = """
    2,600 samples in 12 nodes

    Copies that keep their callers apart:
    inclusive   self  function <- callers
        1,300  1,000  Run <- A
          100      0  g0 <- Run <- A
          100      0  g1 <- Run <- A

    Calling context that the graph loses:
    misplaced   of  actual  implied  in  function <- callers
           50  100     100       50  x   g2 <- Run <- A
    """
  expect_report(pool(), "--max-copies 4", expected)
}

test "a copy that only the function in the last node calls for isn't made" with scenarios {
  var lines = pool() + ["A h 4", "B h m39 3"]
  for minor in 0..40 { lines.push("m{minor} {if minor < 15 { 9 } else { 1 }}") }
  expected = """
    2,767 samples in 30 nodes
    Folded into [other]: 25 functions, 28 self samples

    Copies that keep their callers apart:
    inclusive   self  function <- callers
        1,300  1,000  Run <- A
          100      0  g0 <- Run <- A
          100      0  g1 <- Run <- A
          100      0  g2 <- Run <- A

    Calling context that the graph loses:
    misplaced  of  actual  implied  in   function <- callers
            2   3       3        1  m39  h <- B
    """
  expect_report(lines, "--max-nodes 30 --min-percent 0", expected)
}

test "a shared caller that mixes a function's copies again is reported" with scenarios {
  expected = """
    200 samples in 7 nodes

    Copies that keep their callers apart:
    inclusive  self  function <- callers
          100     0  f <- A

    Copies that a shared caller mixes again:
    samples  function  caller
        200  f         g
    """
  expect_report(["A f g f x 100", "B f g f y 100"], "", expected)
}

test "a shared caller that mixes the copies of [other] is reported" with scenarios {
  lines: List<Text> = ["A f@libc g h@libc x 100", "B f@libc g h@libc y 100"]
  expected = """
    200 samples in 7 nodes
    Folded into [other]: 2 functions, 0 self samples

    Copies that keep their callers apart:
    inclusive  self  function <- callers
          100     0  [other] <- A

    Copies that a shared caller mixes again:
    samples  function  caller
        200  [other]   g
    """
  expect_report(lines, "--fold libc", expected)
}

test "the node that a split function's rare callers share is reported if it mixes copies"
    with scenarios {
  lines: List<Text> = [
    "m0 f g x 6", "m1 f g x 6", "m2 f g x 6", "m3 f g x 6",
    "k0 f g y 6", "k1 f g y 6", "k2 f g y 6", "k3 f g y 6",
    "k0 2500", "k1 2500", "k2 2500", "k3 2500",
  ]
  expected = """
    10,048 samples in 10 nodes
    Folded into [other]: 4 functions, 0 self samples

    Copies that keep their callers apart:
    inclusive  self  function <- callers
           24     0  g <- f <- [other]

    Copies that a shared caller mixes again:
    samples  function  caller
         48  g         f
    """
  expect_report(lines, "--split f", expected)
}

test "copies that each call themselves aren't mixed" with scenarios {
  expected = """
    200 samples in 6 nodes

    Copies that keep their callers apart:
    inclusive  self  function <- callers
          100     0  f <- A

    No lost calling context was found.
    """
  expect_report(["A f f x 100", "B f f y 100"], "", expected)
}

test "the most mixed samples come first, between the copies and the losses" with scenarios {
  lines: List<Text> = [
    "A f g f x 30", "B f g f y 40", "A f h f x 40", "B f h f y 60", "A f k f x 10", "B f k f y 10",
    "k 500", "P u v 4", "Q u w 6",
  ]
  expected = """
    700 samples in 14 nodes

    Copies that keep their callers apart:
    inclusive  self  function <- callers
           80     0  f <- A
           70     0  g <- f

    Copies that a shared caller mixes again:
    samples  function  caller
        100  f         h
         70  f         g <- f
    and 1 more in the graph's file

    Calling context that the graph loses:
    misplaced  of  actual  implied  in  function <- callers
           20  20      20        0  f   k <- f
            3   4       4        1  v   u <- P
    """
  expect_report(lines, "--split g --max-copies 1 --top 2", expected)
}
