// What --keep and --split do.
import server/scenarios { CommandResult, read_file }
import /src/main { expect_report, expect_reports, run_on, saved_graph, with_tool }

test "named functions are kept, and names that match nothing are listed" with scenarios {
  lines: List<Text> = [
    "main work 9979",
    "main init 1",
    "main init@gl 2",
    "main load 3",
    "main load@gl 4",
    "main Map<K,V>.get 5",
    "main tiny 6",
    "main ?net 10",
  ]
  options = "--keep init --keep 'load (gl)' --keep 'Map<K,V>.get' --keep gone"
    + " --keep '[unknown in net]' --split gone --split '[other]'"
  expected = """
    10,010 samples in 8 nodes
    Folded into [other]: 2 functions, 9 self samples
    Unknown in net: 1 address, 10 self samples
    No function matches: [other]
    No function matches: [unknown in net]
    No function matches: gone

    No lost calling context was found.
    """
  expect_report(lines, options, expected)
}

test "a name may start with a dash, and can't control the terminal" with scenarios {
  with_tool(() => {
    result =
      run_on([("c.json", ["-[draw] a b 1"])], "--max-nodes 2 --keep '-[draw]' --keep '\u{1b}'")
    expect saved_graph("out/c.graph.json").nodes[0].name == "-[draw]"
    expect result.stdout.contains(" sample\nNo function matches: \u{fffd}\n\n")
  })
}

test "a recording whose named functions don't fit is refused, and the others go on" with scenarios {
  recordings: List<(Str, List<Text>)> = [
    ("tight.json", ["main c 5", "main d 3", "main ?net 2", "main ?gl 1"]),
    ("crowded.json", ["main a 50", "main b 30", "main c 15", "main d 5"]),
  ]
  expected = """
    crowded.json -> crowded.graph.json
    100 samples in 4 nodes
    Folded into [other]: 2 functions, 80 self samples

    No lost calling context was found.


    """
  with_tool(() => {
    expect run_on(recordings, "--keep c --keep d --max-nodes 4") == CommandResult {
      exit_code: 1,
      stdout: expected,
      stderr: "callgraph: tight.json: what you named can't stay visible in under 5 nodes\n",
    }

    expect read_file("out/tight.graph.json") is none
  })
}

test "a split function has a copy for each caller, inside recursion too" with scenarios {
  lines: List<Text> = [
    "main Layout Block Layout Text 600",
    "main Layout Block Layout Table Layout Measure 300",
    "main Layout Block Layout Table Layout 100",
  ]
  expected = """
    1,000 samples in 8 nodes

    Copies that keep their callers apart:
    inclusive  self  function <- callers
          600     0  Layout <- Block
          400   100  Layout <- Table
            0     0  Layout <- main

    No lost calling context was found.
    """
  expect_report(lines, "--split Layout --max-copies 0", expected)
}

test "a split function's caller may be a launcher, unknown code, the root or what it's inlined in"
    with scenarios {
  lines: List<Text> = [
    "f 100", "main a+f 400", "main b => f 250", "main ?net f 190", "main c f 50", "main d f 6",
    "main e f 4",
  ]
  expected = """
    1,000 samples in 12 nodes
    Folded into [other]: 2 functions, 0 self samples
    Unknown in net: 1 address, 0 self samples

    Copies that keep their callers apart:
    inclusive  self  function <- callers
          400   400  f <- a
          250   250  f <- b
          190   190  f <- [unknown in net]
          100   100  f <- [root]
           50    50  f <- c

    No lost calling context was found.
    """
  expect_report(lines, "--split f --min-percent 5 --max-copies 0", expected)
}

test "a split function's nodes and callers come first within the limit" with scenarios {
  recordings: List<(Str, List<Text>)> = [
    ("over.json", ["main a f x 50", "main b f y 30", "main f f 20", "main c f 1"]),
    ("fits.json", ["main a f x 50", "main b f y 30", "main f f 20"]),
  ]
  expected = """
    fits.json -> fits.graph.json
    100 samples in 8 nodes
    Folded into [other]: 2 functions, 80 self samples

    Copies that keep their callers apart:
    inclusive  self  function <- callers
           50     0  f <- a
           30     0  f <- b
           20    20  f <- f
            0     0  f <- main

    No lost calling context was found.


    """
  with_tool(() => {
    expect run_on(recordings, "--split f --max-nodes 8") == CommandResult {
      exit_code: 1,
      stdout: expected,
      stderr: "callgraph: over.json: what you named can't stay visible in under 10 nodes\n",
    }
  })
}

test "an automatic copy looks no further back than a split function's caller" with scenarios {
  recordings: List<(Str, List<Text>)> = [
    ("near.json", ["main a f g x 60", "main b f g y 40"]),
    ("far.json", ["main a pool f g x 60", "main b pool f g y 40"]),
  ]
  expected = """
    near.json -> near.graph.json
    100 samples in 9 nodes

    Copies that keep their callers apart:
    inclusive  self  function <- callers
           60     0  f <- a
           40     0  f <- b
           40     0  g <- f <- b

    No lost calling context was found.

    far.json -> far.graph.json
    100 samples in 8 nodes

    Copies that keep their callers apart:
    inclusive  self  function <- callers
          100     0  f <- pool

    Calling context that the graph loses:
    misplaced  of  actual  implied  in  function <- callers
           24  40      40       16  y   g <- f <- pool <- b


    """
  expect_reports(recordings, "--split f", expected)
}

test "a loss is in the node of the call that it measures" with scenarios {
  lines: List<Text> = [
    "main a f g f x 60", "main b f g f y 40", "main a f g f g 25", "main a f f 10",
  ]
  expected = """
    135 samples in 10 nodes

    Copies that keep their callers apart:
    inclusive  self  function <- callers
          125     0  f <- g
          125    25  g <- f
           10    10  f <- f
            0     0  f <- a
            0     0  f <- b

    Calling context that the graph loses:
    misplaced  of  actual  implied  in      function <- callers
           28  40      40       12  y       f <- b (in the copy f <- g)
           20  25      25        5  [self]  g (innermost) <- f <- g (in the copy g <- f)
    Calls at different depths weren't compared: g
    """
  expect_report(lines, "--split f --split g --keep f --max-copies 0", expected)
}

test "one module's function is split, and its outer call has a loss" with scenarios {
  lines: List<Text> = [
    "main a p draw x draw 30",
    "main b p draw y draw 20",
    "main c draw@gl 7",
    "main d draw@gl 3",
  ]
  expected = """
    60 samples in 12 nodes

    Copies that keep their callers apart:
    inclusive  self  function <- callers
           30    30  draw (app) <- x
           20    20  draw (app) <- y
            0     0  draw (app) <- p

    Calling context that the graph loses:
    misplaced  of  actual  implied  in  function <- callers
           12  20      20        8  y   draw (app) (call 1) <- p <- b (in the copy draw (app) <- p)
    """
  expect_report(lines, "--split 'draw (app)' --max-copies 0", expected)
}

test "a split whose node has outer calls at different depths is warned of" with scenarios {
  recordings: List<(Str, List<Text>)> = [
    ("depths.json", ["main a f p f x f 5000", "main b p f y f 5000"]),
    ("innermost.json", ["main a f p f x 60", "main b p f y 40"]),
    ("level.json", ["main a p f x f 30", "main b p f x f 20"]),
  ]
  expected = """
    depths.json -> depths.graph.json
    10,000 samples in 10 nodes

    Copies that keep their callers apart:
    inclusive   self  function <- callers
        5,000  5,000  f <- x
        5,000  5,000  f <- y
            0      0  f <- p
            0      0  f <- a

    No lost calling context was found.
    Calls at different depths weren't compared: f

    innermost.json -> innermost.graph.json
    100 samples in 8 nodes

    Copies that keep their callers apart:
    inclusive  self  function <- callers
          100     0  f <- p
            0     0  f <- a

    Calling context that the graph loses:
    misplaced  of  actual  implied  in  function <- callers
           24  40      40       16  y   f <- p (in the copy f <- p)

    level.json -> level.graph.json
    50 samples in 7 nodes

    Copies that keep their callers apart:
    inclusive  self  function <- callers
           50    50  f <- x
            0     0  f <- p

    No lost calling context was found.


    """
  expect_reports(recordings, "--split f", expected)
}
