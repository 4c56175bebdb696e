// These tests run the real main on a simulated machine.
import json
import random
import server/scenarios {
  CommandResult, check_all_or_nothing, check_concurrent, read_file, run_command, write_file,
}
import ./graph { Graph }
import ./losses { Loss }
import ./sketch { recording_of }

fn recording_text(lines: [Text]) -> Text { json.encode_deep(recording_of(lines)) }

fn with_tool(scene: fn()) {
  first = recording_text(["main paint+blend 3", "main ?gl 1"])
  second = recording_text(["main 7"])
  scenarios.run(main, autostart: false, files: [("a.json", first), ("old/b", second)], scene)
}

fn saved_graph(path: Str) -> Graph { json.decode<Graph>(read_file(path) else panic("no graph")) }

// Runs the command on these recordings, and returns its result.
fn run_on(recordings: [(Str, List<Text>)], options: Str) -> CommandResult {
  for (path, lines) in recordings { write_file(path, recording_text(lines)) }
  run_command("{recordings.map(((path, _)) => path).join(" ")} -o out {options}")
}

// Checks all that a run prints, if it converts each of the recordings.
fn expect_reports(recordings: [(Str, List<Text>)], options: Str, expected: Str) {
  with_tool(() => {
    expect run_on(recordings, options) == CommandResult { stdout: expected }
  })
}

// Checks the whole report of one recording, after its title.
fn expect_report(lines: List<Text>, options: Str, expected: Str) {
  expect_reports([("c.json", lines)], options, "c.json -> c.graph.json\n{expected}\n\n")
}

test "each recording gets a graph" with scenarios {
  with_tool(() => {
    expect run_command("a.json old/b --out new/graphs").exit_code == 0
    expect saved_graph("new/graphs/a.graph.json").samples == 4
    expect saved_graph("new/graphs/b.graph.json").samples == 7
  })
}

// The hash is the one that sha256sum prints.
test "a graph has its recording's path as it was typed, and the hash of its bytes" with scenarios {
  with_tool(() => {
    write_file("old/c.json", "\{\"samples\": []}\n")
    expect run_command("./old//c.json -o out").exit_code == 0
    graph = saved_graph("out/c.graph.json")
    expect graph.source == "./old//c.json"
    expect graph.sha256 == "8ea387d0cafc09e02115304bbb6c6f80b9a5088dd064184dec24a70b8590bbc0"
  })
}

test "a bad recording is reported, and the others are still converted" with scenarios {
  with_tool(() => {
    write_file("bad.json", `{"samples": [{"stack": ["7"]}]}`)
    result = run_command("missing bad.json a.json -o out")
    expect result.exit_code == 1
    expect result.stderr.lines() == [
      "callgraph: missing: no such file or folder",
      "callgraph: bad.json: samples[0].stack[0]: must be 0x and a hex number of up to 64 bits",
    ]
    expect read_file("out/bad.graph.json") is none
    expect saved_graph("out/a.graph.json").samples == 4
  })
}

test "two recordings can't share a graph's name" with scenarios {
  with_tool(() => {
    write_file("b.json", recording_text([]))
    result = run_command(each("b.json old/b -o out", "b.json old/b -o out --replace"))
    expect result.exit_code == 2
    expect result.stderr.contains("would both become b.graph.json")
    expect read_file("out/b.graph.json") is none
  })
}

test "a graph never overwrites a recording" with scenarios {
  with_tool(() => {
    precious = recording_text(["main 1"])
    write_file("a.graph.json", precious)
    result = run_command(each("a.json a.graph.json -o .", "a.json a.graph.json -o . --replace"))
    expect result.exit_code == 1
    expect result.stderr
      == "callgraph: a.json: its graph, a.graph.json, would overwrite a file that isn't a graph\n"
    expect read_file("a.graph.json") == precious
  })
}

test "a graph never overwrites a recording that isn't named in the run" with scenarios {
  with_tool(() => {
    precious = recording_text(["main 1"])
    write_file("old/a.graph.json", precious)
    expect run_command("a.json -o old") == CommandResult {
      exit_code: 1,
      stderr: "callgraph: a.json: its graph, a.graph.json, would overwrite a file that isn't a graph\n",
    }

    expect read_file("old/a.graph.json") == precious
  })
}

test "a graph never overwrites a damaged recording that's named in the run" with scenarios {
  with_tool(() => {
    write_file("a.graph.json", `{"samples": [`)
    expect run_command("a.json a.graph.json -o .").exit_code == 1
    expect read_file("a.graph.json") == `{"samples": [`
  })
}

test "a graph never overwrites a recording that has a mistake in it and isn't named"
    with scenarios {
  with_tool(() => {
    precious =
      each(`{"samples": [{"stack": []}], "browser": "57"}`, `{"samples": [{"stack": []}, {"st`)
    write_file("old/a.graph.json", precious)
    expect run_command(each("a.json -o old", "a.json -o old --replace")).exit_code == 1
    expect read_file("old/a.graph.json") == precious
  })
}

test "a graph is kept if a later run has another recording of the same name" with scenarios {
  with_tool(() => {
    write_file("old/a.json", recording_text(["main 9"]))
    expect run_command("old/a.json -o out").exit_code == 0
    expect run_command("a.json -o out") == CommandResult {
      exit_code: 1,
      stderr: "callgraph: a.json: its graph, a.graph.json, would overwrite one made from other bytes, in old/a.json (--replace allows that)\n",
    }

    expect saved_graph("out/a.graph.json").samples == 9
  })
}

test "in any series of runs, only --replace gives a graph's name to other bytes" (seed: u64)
    with scenarios {
  var rng = random.new(seed)

  // The first two are the same recording in other bytes.
  texts: List<Text> = [
    recording_text(["main 1"]),
    recording_text(["main 1"]) + " ",
    recording_text(["a b 2"]),
  ]
  with_tool(() => {
    var owners = Map<Text, (Text, Text)>()  // the bytes behind each graph, and their latest path
    for _ in 0..6 {
      name: Text = ["a", "b"][rng.below(2)]
      path = "{["", "old/"][rng.below(2)]}{name}{["", ".json"][rng.below(2)]}"
      text = texts[rng.below(texts.size)]
      write_file(path, text)
      before = read_file("out/{name}.graph.json")
      flag = ["", "", "", " --replace"][rng.below(4)]
      result = run_command("{path} -o out --max-nodes {1 + rng.below(2)}{flag}")
      if flag.is_empty() and owners.get(name) is some((owner, source)) and owner != text {
        expect result.exit_code == 1 and result.stdout.is_empty()
        expect result.stderr.contains(" {source} (--replace")
        expect read_file("out/{name}.graph.json") == before
      } else {
        expect result.exit_code == 0
        owners[name] = (text, path)
      }

      expect saved_graph("out/{name}.graph.json").source == owners[name].1
    }
  })
}

test "of two runs at once that want one name, only one gets it" with scenarios {
  with_tool(() => {
    write_file("old/a.json", recording_text(["main 9"]))
    check_concurrent("a.json -o out", "old/a.json -o out")
    results = [run_command("a.json -o out"), run_command("old/a.json -o out")]
    expect results.count(result => result.exit_code == 0) == 1
  })
}

const graph_without_a_source = `
  {"samples":3,"nodes":[
  {"id":0,"name":"paint","module":"app","kind":"function","self":3,"inclusive":3},
  {"id":1,"name":"main","module":"app","kind":"function","self":0,"inclusive":3}],"calls":[
  {"callee":1,"samples":3,"kinds":["call"]},{"caller":1,"callee":0,"samples":3,"kinds":["call"]}],
  "lost":[],"unknown":[],"folded":[],"unjoined":0}
  `

test "a graph from before they named their recordings needs --replace" with scenarios {
  with_tool(() => {
    write_file("c.json", recording_text(["main paint 3"]))
    write_file("old/c.graph.json", graph_without_a_source)
    refused = run_command("c.json a.json -o old")
    expect refused.exit_code == 1 and refused.stdout.starts_with("a.json -> a.graph.json\n")
    expect refused.stderr
      == "callgraph: c.json: its graph, c.graph.json, would overwrite one that doesn't name its recording (--replace allows that)\n"
    expect read_file("old/c.graph.json") == graph_without_a_source

    expect run_command("c.json -o old --replace").exit_code == 0
    expect run_command("c.json -o old").exit_code == 0
    expect saved_graph("old/c.graph.json").source == "c.json"
  })
}

test "a graph from before `mixed` and `uncompared` is replaced like any other" with scenarios {
  with_tool(() => {
    expect run_command("a.json -o out").exit_code == 0
    current = read_file("out/a.graph.json") else panic("no graph")
    older = current.replace(`"mixed":[],`, "").replace(`"uncompared":[],`, "")
    expect not older.contains("mixed") and not older.contains("uncompared")

    write_file("out/a.graph.json", older)
    write_file("old/a.json", recording_text(["main 9"]))
    expect run_command("old/a.json -o out").stderr.contains("made from other bytes")
    expect run_command("a.json -o out").exit_code == 0
    expect read_file("out/a.graph.json") == current
  })
}

test "each recording of a batch is converted or refused by itself" with scenarios {
  with_tool(() => {
    write_file("old/a.json", recording_text(["main layout 7"]))
    write_file("b.json", recording_text(["main 7"]))  // This has the bytes of old/b.
    write_file("d.json", recording_text(["main 1"]))
    write_file("old/d.graph.json", recording_text(["main 2"]))
    expect run_command("a.json old/b -o old").exit_code == 0

    moved = run_command("old/a.json b.json -o old --max-nodes 2")
    expect moved.exit_code == 1 and moved.stderr.contains(", in a.json (--replace")
    expect moved.stdout
      == "b.json -> b.graph.json\n7 samples in 1 node\n\nNo lost calling context was found.\n\n"

    forced = run_command("d.json old/a.json -o old --replace")
    expect forced.exit_code == 1 and forced.stdout.starts_with("old/a.json -> a.graph.json\n")
    expect forced.stderr
      == "callgraph: d.json: its graph, d.graph.json, would overwrite a file that isn't a graph\n"
    expect read_file("old/d.graph.json") == recording_text(["main 2"])

    expect run_command("a.json -o old").stderr.contains(", in old/a.json (--replace")
  })
}

test "a graph replaces an earlier one, unless its recording is refused" with scenarios {
  with_tool(() => {
    expect run_command("a.json -o out").exit_code == 0
    write_file("a.json", recording_text(["main ?gl 9"]))
    expect run_command("a.json -o out --replace --max-nodes 1").exit_code == 1
    expect saved_graph("out/a.graph.json").samples == 4
    expect run_command("a.json -o out --replace").exit_code == 0
    expect saved_graph("out/a.graph.json").samples == 9
  })
}

test "a graph is replaced even if it's named in the run, as a pattern would name it"
    with scenarios {
  with_tool(() => {
    expect run_command("a.json -o .").exit_code == 0
    write_file("a.json", recording_text(["main 9"]))
    expect run_command("a.graph.json a.json -o . --replace").stderr.lines().size == 1
    expect saved_graph("a.graph.json").samples == 9
  })
}

test "whatever fails, a graph is the old one or the new one" with scenarios {
  with_tool(() => {
    expect run_command("a.json -o old --max-nodes 2").exit_code == 0
    check_all_or_nothing("a.json -o old")
  })
}

test "a wrong command line exits with 2" with scenarios {
  with_tool(() => {
    expect run_command(
      each("a.json", "-o out", "a.json -o out --max-nodes 0", "a.json -o out --min-percent 101")
    ).exit_code == 2
  })
}

test "the report shows the context that's lost, until a copy keeps it" with scenarios {
  with_tool(() => {
    write_file("c.json", recording_text(["a f x 60", "b f y 40"]))
    lossy = run_command("c.json -o out --max-copies 0")
    expect lossy.stdout.starts_with("c.json -> c.graph.json\n100 samples in 5 nodes\n")
    expect lossy.stdout.contains("f <- b")
    expect saved_graph("out/c.graph.json").lost == [
      Loss {
        node: 0,
        call: :outermost,
        via: ["b"],
        samples: 40,
        misplaced: 24,
        callee: "y",
        actual: 40,
        implied: 16,
      },
    ]

    expect run_command("c.json -o out").stdout.contains("100 samples in 6 nodes")
    expect saved_graph("out/c.graph.json").lost.is_empty()
  })
}

const example: [u8] = embed "../examples/page_load.json"

test "README's example" with scenarios {
  expected = """
    page_load.json -> page_load.graph.json
    10,000 samples in 13 nodes
    Folded into [other]: 2 functions, 5 self samples
    Unknown in libGL: 1 address, 495 self samples

    Copies that keep their callers apart:
    inclusive  self  function <- callers
        1,995     0  RunTask <- Paint

    Calling context that the graph loses:
    misplaced     of  actual  implied  in           function <- callers
        1,120  2,400   2,400    1,280  MeasureText  Reflow (innermost) <- Reflow <- Reflow
           20    500      80       60  Collect      Alloc <- Paint


    """
  scenarios.run(main, autostart: false, files: [("page_load.json", example)], () => {
    expect run_command("page_load.json --out graphs") == CommandResult { stdout: expected }
  })
}

test "README's ways from a loss to a split" with scenarios {
  scenarios.run(main, autostart: false, files: [("page_load.json", example)], () => {
    lines =
      run_command("page_load.json --out graphs --split Alloc").stdout.lines().map(line => "{line}")
    expect lines[6..] == [
      "inclusive  self  function <- callers",
      "    1,995     0  RunTask <- Paint",
      "    1,000   900  Alloc <- Reflow",
      "      500   420  Alloc <- Paint",
      "",
      "Calling context that the graph loses:",
      "misplaced     of  actual  implied  in           function <- callers",
      "    1,120  2,400   2,400    1,280  MeasureText  Reflow (innermost) <- Reflow <- Reflow",
      "",
    ]

    expect run_command("page_load.json --out graphs --split Reflow").exit_code == 0
    expect saved_graph("graphs/page_load.graph.json").lost[0].misplaced == 755

    write_file("c.json", recording_text([
      "main Layout Block Layout Text 6",
      "main Layout Table Layout 4",
    ]))
    expect run_command("c.json -o out").stdout.contains("  Layout (innermost) <- Table\n")
    expect run_command("c.json -o out --split Layout").stdout.contains("No lost calling context")
  })
}

test "each option reaches the graph or the report" with scenarios {
  with_tool(() => {
    write_file("c.json", recording_text([
      "a f x 60", "b f y 30", "a g x 6", "b g y 2", "p 1", "q 1",
    ]))
    expect run_command("c.json -o out").stdout.contains("100 samples in 10 nodes")
    expect run_command("c.json -o out --max-nodes 3").stdout.contains("100 samples in 3 nodes")
    expect run_command("c.json -o out --max-copies 1").stdout.contains("100 samples in 9 nodes")
    expect run_command("c.json -o out --min-percent 5").stdout.contains("100 samples in 8 nodes")
    expect run_command("c.json -o out --top 1").stdout.contains("and 1 more in the graph's file")
    expect run_command("c.json -o out --max-nodes 1").stdout
      .ends_with("\nUnlisted losses in [other]: 1, the largest misplacing 2\n\n")
  })
}

test "named functions are kept, and names that match nothing are listed" with scenarios {
  lines: List<Text> = [
    "main work 9979",
    "main init 1",
    "main init@gl 2",
    "main load 3",
    "main load@gl 4",
    "main Map<K,V>.get 5",
    "main tiny 6",
    "main ?net 10",
  ]
  options = "--keep init --keep 'load (gl)' --keep 'Map<K,V>.get' --keep gone"
    + " --keep '[unknown in net]' --split gone --split '[other]'"
  expected = """
    10,010 samples in 8 nodes
    Folded into [other]: 2 functions, 9 self samples
    Unknown in net: 1 address, 10 self samples
    No function matches: [other]
    No function matches: [unknown in net]
    No function matches: gone

    No lost calling context was found.
    """
  expect_report(lines, options, expected)
}

test "a name may start with a dash, and can't control the terminal" with scenarios {
  with_tool(() => {
    result =
      run_on([("c.json", ["-[draw] a b 1"])], "--max-nodes 2 --keep '-[draw]' --keep '\u{1b}'")
    expect saved_graph("out/c.graph.json").nodes[0].name == "-[draw]"
    expect result.stdout.contains(" sample\nNo function matches: \u{fffd}\n\n")
  })
}

test "a recording whose named functions don't fit is refused, and the others go on" with scenarios {
  recordings: List<(Str, List<Text>)> = [
    ("tight.json", ["main c 5", "main d 3", "main ?net 2", "main ?gl 1"]),
    ("crowded.json", ["main a 50", "main b 30", "main c 15", "main d 5"]),
  ]
  expected = """
    crowded.json -> crowded.graph.json
    100 samples in 4 nodes
    Folded into [other]: 2 functions, 80 self samples

    No lost calling context was found.


    """
  with_tool(() => {
    expect run_on(recordings, "--keep c --keep d --max-nodes 4") == CommandResult {
      exit_code: 1,
      stdout: expected,
      stderr: "callgraph: tight.json: what you named can't stay visible in under 5 nodes\n",
    }

    expect read_file("out/tight.graph.json") is none
  })
}

test "a split function has a copy for each caller, inside recursion too" with scenarios {
  lines: List<Text> = [
    "main Layout Block Layout Text 600",
    "main Layout Block Layout Table Layout Measure 300",
    "main Layout Block Layout Table Layout 100",
  ]
  expected = """
    1,000 samples in 8 nodes

    Copies that keep their callers apart:
    inclusive  self  function <- callers
          600     0  Layout <- Block
          400   100  Layout <- Table
            0     0  Layout <- main

    No lost calling context was found.
    """
  expect_report(lines, "--split Layout --max-copies 0", expected)
}

test "a split function's caller may be a launcher, unknown code, the root or what it's inlined in"
    with scenarios {
  lines: List<Text> = [
    "f 100", "main a+f 400", "main b => f 250", "main ?net f 190", "main c f 50", "main d f 6",
    "main e f 4",
  ]
  expected = """
    1,000 samples in 12 nodes
    Folded into [other]: 2 functions, 0 self samples
    Unknown in net: 1 address, 0 self samples

    Copies that keep their callers apart:
    inclusive  self  function <- callers
          400   400  f <- a
          250   250  f <- b
          190   190  f <- [unknown in net]
          100   100  f <- [root]
           50    50  f <- c

    No lost calling context was found.
    """
  expect_report(lines, "--split f --min-percent 5 --max-copies 0", expected)
}

test "a loss is in the node of the call that it measures" with scenarios {
  lines: List<Text> = [
    "main a f g f x 60", "main b f g f y 40", "main a f g f g 25", "main a f f 10",
  ]
  expected = """
    135 samples in 10 nodes

    Copies that keep their callers apart:
    inclusive  self  function <- callers
          125     0  f <- g
          125    25  g <- f
           10    10  f <- f
            0     0  f <- a
            0     0  f <- b

    Calling context that the graph loses:
    misplaced  of  actual  implied  in      function <- callers
           28  40      40       12  y       f <- b (in the copy f <- g)
           20  25      25        5  [self]  g (innermost) <- f <- g (in the copy g <- f)
    Calls at different depths weren't compared: g
    """
  expect_report(lines, "--split f --split g --keep f --max-copies 0", expected)
}

test "a split function's nodes and callers come first within the limit" with scenarios {
  recordings: List<(Str, List<Text>)> = [
    ("over.json", ["main a f x 50", "main b f y 30", "main f f 20", "main c f 1"]),
    ("fits.json", ["main a f x 50", "main b f y 30", "main f f 20"]),
  ]
  expected = """
    fits.json -> fits.graph.json
    100 samples in 8 nodes
    Folded into [other]: 2 functions, 80 self samples

    Copies that keep their callers apart:
    inclusive  self  function <- callers
           50     0  f <- a
           30     0  f <- b
           20    20  f <- f
            0     0  f <- main

    No lost calling context was found.


    """
  with_tool(() => {
    expect run_on(recordings, "--split f --max-nodes 8") == CommandResult {
      exit_code: 1,
      stdout: expected,
      stderr: "callgraph: over.json: what you named can't stay visible in under 10 nodes\n",
    }
  })
}

test "an automatic copy looks no further back than a split function's caller" with scenarios {
  recordings: List<(Str, List<Text>)> = [
    ("near.json", ["main a f g x 60", "main b f g y 40"]),
    ("far.json", ["main a pool f g x 60", "main b pool f g y 40"]),
  ]
  expected = """
    near.json -> near.graph.json
    100 samples in 9 nodes

    Copies that keep their callers apart:
    inclusive  self  function <- callers
           60     0  f <- a
           40     0  f <- b
           40     0  g <- f <- b

    No lost calling context was found.

    far.json -> far.graph.json
    100 samples in 8 nodes

    Copies that keep their callers apart:
    inclusive  self  function <- callers
          100     0  f <- pool

    Calling context that the graph loses:
    misplaced  of  actual  implied  in  function <- callers
           24  40      40       16  y   g <- f <- pool <- b


    """
  expect_reports(recordings, "--split f", expected)
}

test "one module's function is split, and its outer call has a loss" with scenarios {
  lines: List<Text> = [
    "main a p draw x draw 30",
    "main b p draw y draw 20",
    "main c draw@gl 7",
    "main d draw@gl 3",
  ]
  expected = """
    60 samples in 12 nodes

    Copies that keep their callers apart:
    inclusive  self  function <- callers
           30    30  draw (app) <- x
           20    20  draw (app) <- y
            0     0  draw (app) <- p

    Calling context that the graph loses:
    misplaced  of  actual  implied  in  function <- callers
           12  20      20        8  y   draw (app) (call 1) <- p <- b (in the copy draw (app) <- p)
    """
  expect_report(lines, "--split 'draw (app)' --max-copies 0", expected)
}

test "a module is folded however costly it is, and what it calls is kept" with scenarios {
  lines: List<Text> = [
    "main qsort@libc merge@libc compare 500",
    "main qsort@libc merge+swap@libc 300",
    "main qsort@libc 200",
  ]
  expected = """
    1,000 samples in 3 nodes
    Folded into [other]: 3 functions, 500 self samples

    No lost calling context was found.
    """
  expect_report(lines, "--fold libc", expected)
}

test "the room that a folded module frees goes to other functions" with scenarios {
  lines: List<Text> = [
    "main parse read@libc sys@libc 400",
    "main read@libc sys@libc 300",
    "main layout 150",
    "main paint 100",
    "main idle 30",
    "main log 20",
  ]
  expected = """
    1,000 samples in 5 nodes
    Folded into [other]: 4 functions, 750 self samples

    No lost calling context was found.
    """
  expect_report(lines, "--fold libc --max-nodes 5 --max-copies 0", expected)
}

test "what --keep and --split call for is kept in a folded module" with scenarios {
  lines: List<Text> = [
    "main malloc@libc grow@libc mmap@libc 400",
    "main qsort@libc merge@libc compare 350",
    "main find compare 250",
  ]
  expected = """
    1,000 samples in 7 nodes
    Folded into [other]: 3 functions, 400 self samples

    Copies that keep their callers apart:
    inclusive  self  function <- callers
          350   350  compare <- merge
          250   250  compare <- find

    Calling context that the graph loses:
    misplaced   of  actual  implied  in     function <- callers
          187  350     350      163  merge  [other] <- main
    """
  expect_report(lines, "--fold libc --keep malloc --split compare --max-copies 0", expected)
}

test "[other] gets automatic copies when it holds a module" with scenarios {
  lines: List<Text> = [
    "main a qsort@libc merge@libc byName 60",
    "main b qsort@libc merge@libc bySize 40",
  ]
  expected = """
    100 samples in 7 nodes
    Folded into [other]: 2 functions, 0 self samples

    Copies that keep their callers apart:
    inclusive  self  function <- callers
           40     0  [other] <- b

    No lost calling context was found.
    """
  expect_report(lines, "--fold libc", expected)
}

test "a folded module's functions keep their labels and losses" with scenarios {
  lines: List<Text> = [
    "main a init@libc fast@libc 60",
    "main b init@libc slow@libc 40",
    "main init 10",
  ]
  expected = """
    110 samples in 5 nodes
    Folded into [other]: 3 functions, 100 self samples

    Calling context that the graph loses:
    misplaced  of  actual  implied  in    function <- callers
           24  40      40       16  slow  init (libc) <- b
    """
  expect_report(lines, "--fold libc", expected)
}

test "every module may be folded" with scenarios {
  lines: List<Text> = ["main draw memcpy@libc 70", "main post => worker@libc job 30"]
  expected = """
    100 samples in 1 node
    Folded into [other]: 6 functions, 100 self samples

    No lost calling context was found.
    """
  expect_report(lines, "--fold app --fold libc --max-copies 0", expected)
}

test "each recording folds its own modules, and says which it lacks" with scenarios {
  recordings: List<(Str, List<Text>)> = [
    ("lone.json", ["main sin@libm 6000", "main 3999", "main tiny 1"]),
    ("absent.json", ["main draw 6000", "main 3999", "main tiny 1"]),
  ]
  expected = """
    lone.json -> lone.graph.json
    10,000 samples in 2 nodes
    Folded into [other]: 2 functions, 6,001 self samples

    No lost calling context was found.

    absent.json -> absent.graph.json
    10,000 samples in 3 nodes
    No module matches: libm

    No lost calling context was found.


    """
  expect_reports(recordings, "--fold libm", expected)
}

test "a module's name is taken whole, and those that match nothing are listed" with scenarios {
  lines: List<Text> = ["main memcpy@libc 50", "main sin@libm 30", "main 20"]
  options = "--fold gl --fold libc --fold Libc --fold lib --fold gl --fold libc,libm --fold main"
  expected = """
    100 samples in 3 nodes
    Folded into [other]: 1 function, 50 self samples
    No function matches: gone
    No module matches: Libc
    No module matches: gl
    No module matches: lib
    No module matches: libc,libm
    No module matches: main

    No lost calling context was found.
    """
  expect_report(lines, "{options} --keep gone", expected)
}

test "a module matches even if its code is all unknown, kept or in a launcher" with scenarios {
  lines: List<Text> = ["main ?gl 5", "main sin@libm 3", "post@libc => job 2", "? 1"]
  options = "--fold gl --fold libm --keep sin --fold libc --fold '' --fold -o --fold '\u{1b}'"
  expected = """
    11 samples in 6 nodes
    Folded into [other]: 1 function, 0 self samples
    Unknown in no module: 1 address, 1 self sample
    Unknown in gl: 1 address, 5 self samples
    No module matches:{" "}
    No module matches: \u{fffd}
    No module matches: -o

    No lost calling context was found.
    """
  expect_report(lines, options, expected)
}

test "a shared caller that mixes a function's copies again is reported" with scenarios {
  expected = """
    200 samples in 7 nodes

    Copies that keep their callers apart:
    inclusive  self  function <- callers
          100     0  f <- A

    Copies that a shared caller mixes again:
    samples  function  caller
        200  f         g
    """
  expect_report(["A f g f x 100", "B f g f y 100"], "", expected)
}

test "a shared caller that mixes the copies of [other] is reported" with scenarios {
  lines: List<Text> = ["A f@libc g h@libc x 100", "B f@libc g h@libc y 100"]
  expected = """
    200 samples in 7 nodes
    Folded into [other]: 2 functions, 0 self samples

    Copies that keep their callers apart:
    inclusive  self  function <- callers
          100     0  [other] <- A

    Copies that a shared caller mixes again:
    samples  function  caller
        200  [other]   g
    """
  expect_report(lines, "--fold libc", expected)
}

test "the node that a split function's rare callers share is reported if it mixes copies"
    with scenarios {
  lines: List<Text> = [
    "m0 f g x 6", "m1 f g x 6", "m2 f g x 6", "m3 f g x 6",
    "k0 f g y 6", "k1 f g y 6", "k2 f g y 6", "k3 f g y 6",
    "k0 2500", "k1 2500", "k2 2500", "k3 2500",
  ]
  expected = """
    10,048 samples in 10 nodes
    Folded into [other]: 4 functions, 0 self samples

    Copies that keep their callers apart:
    inclusive  self  function <- callers
           24     0  g <- f <- [other]

    Copies that a shared caller mixes again:
    samples  function  caller
         48  g         f
    """
  expect_report(lines, "--split f", expected)
}

test "copies that each call themselves aren't mixed" with scenarios {
  expected = """
    200 samples in 6 nodes

    Copies that keep their callers apart:
    inclusive  self  function <- callers
          100     0  f <- A

    No lost calling context was found.
    """
  expect_report(["A f f x 100", "B f f y 100"], "", expected)
}

test "the most mixed samples come first, between the copies and the losses" with scenarios {
  lines: List<Text> = [
    "A f g f x 30", "B f g f y 40", "A f h f x 40", "B f h f y 60", "A f k f x 10", "B f k f y 10",
    "k 500", "P u v 4", "Q u w 6",
  ]
  expected = """
    700 samples in 14 nodes

    Copies that keep their callers apart:
    inclusive  self  function <- callers
           80     0  f <- A
           70     0  g <- f

    Copies that a shared caller mixes again:
    samples  function  caller
        100  f         h
         70  f         g <- f
    and 1 more in the graph's file

    Calling context that the graph loses:
    misplaced  of  actual  implied  in  function <- callers
           20  20      20        0  f   k <- f
            3   4       4        1  v   u <- P
    """
  expect_report(lines, "--split g --max-copies 1 --top 2", expected)
}

test "the copies that fit in their fifth are made, and the spare nodes go to functions"
    with scenarios {
  var lines: List<Text> = ["A Run 1000", "B Run z 1000"]
  for job in 0..3 { lines.extend(["A Run g{job} x 100", "B Run g{job} y 100"]) }
  for minor in 0..40 { lines.push("m{minor} 5") }
  (max_nodes, folded) = each((30, 24), (40, 14), (45, 9), (50, 4))
  expected = """
    2,800 samples in {max_nodes} nodes
    Folded into [other]: {folded} functions, {5 * folded} self samples

    Copies that keep their callers apart:
    inclusive   self  function <- callers
        1,300  1,000  Run <- A
          100      0  g0 <- Run <- A
          100      0  g1 <- Run <- A
          100      0  g2 <- Run <- A

    No lost calling context was found.
    """
  expect_report(lines, "--max-nodes {max_nodes}", expected)
}

test "a split whose node has outer calls at different depths is warned of" with scenarios {
  recordings: List<(Str, List<Text>)> = [
    ("depths.json", ["main a f p f x f 5000", "main b p f y f 5000"]),
    ("innermost.json", ["main a f p f x 60", "main b p f y 40"]),
    ("level.json", ["main a p f x f 30", "main b p f x f 20"]),
  ]
  expected = """
    depths.json -> depths.graph.json
    10,000 samples in 10 nodes

    Copies that keep their callers apart:
    inclusive   self  function <- callers
        5,000  5,000  f <- x
        5,000  5,000  f <- y
            0      0  f <- p
            0      0  f <- a

    No lost calling context was found.
    Calls at different depths weren't compared: f

    innermost.json -> innermost.graph.json
    100 samples in 8 nodes

    Copies that keep their callers apart:
    inclusive  self  function <- callers
          100     0  f <- p
            0     0  f <- a

    Calling context that the graph loses:
    misplaced  of  actual  implied  in  function <- callers
           24  40      40       16  y   f <- p (in the copy f <- p)

    level.json -> level.graph.json
    50 samples in 7 nodes

    Copies that keep their callers apart:
    inclusive  self  function <- callers
           50    50  f <- x
            0     0  f <- p

    No lost calling context was found.


    """
  expect_reports(recordings, "--split f", expected)
}

// On the first stack, it's `c` that called the `f` that called `g`.
test "a copy's name goes by the outermost call of a caller that isn't split" with scenarios {
  lines: List<Text> = ["b f c f g x 100", "c f b f g y 100"]
  expected = """
    200 samples in 8 nodes

    Copies that keep their callers apart:
    inclusive  self  function <- callers
          100     0  f <- b
          100     0  g <- f <- b

    Copies that a shared caller mixes again:
    samples  function  caller
        200  f         b
        200  f         c
    """
  expect_report(lines, "", expected)
}

test "a folded module's unknown code keeps its node and its listing" with scenarios {
  expected = """
    80 samples in 5 nodes
    Folded into [other]: 2 functions, 30 self samples
    Unknown in gl: 1 address, 50 self samples

    Copies that keep their callers apart:
    inclusive  self  function <- callers
           30     0  [unknown in gl] <- main
           30    30  [other] <- [unknown in gl]

    No lost calling context was found.
    """
  expect_report(["main draw@gl ?gl 50", "main ?gl blend@gl 30"], "--fold gl", expected)
}

// `alloc` and `malloc` share a body. `paint` has two stretches, and `blend` is inlined in one.
const edges = `
  {"modules": [{"name": "app", "start": "0x1000", "size": "0x100", "functions": [
    {"name": "main", "start": "0x0", "size": "0x10"},
    {"name": "paint", "start": "0x10", "size": "0x10", "inlined": [
      {"name": "blend", "start": "0x14", "size": "0x8"}]},
    {"name": "alloc", "start": "0x20", "size": "0x10"},
    {"name": "malloc", "start": "0x20", "size": "0x10"},
    {"name": "paint", "start": "0x40", "size": "0x10"}]}],
   "samples": [
    {"stack": ["0x1020", "0x1020", "0x1010"], "count": 40},
    {"stack": ["0x102f", "0x101c", "0x1010"], "count": 30},
    {"stack": ["0x1020", "0x1050", "0x1010"], "count": 15},
    {"stack": ["0x1020", "0x1014", "0x1010"], "count": 10},
    {"stack": ["0x1030", "0x1010"], "count": 5}]}
  `

test "addresses at the edges of functions get the right names and callers" with scenarios {
  expected = """
    edges.json -> edges.graph.json
    100 samples in 6 nodes
    Unknown in app: 1 address, 5 self samples
    No function matches: malloc

    Copies that keep their callers apart:
    inclusive  self  function <- callers
           65    65  alloc <- paint
           30    30  alloc <- blend

    No lost calling context was found.


    """
  with_tool(() => {
    write_file("edges.json", edges)
    expect run_command("edges.json -o out --split alloc --keep malloc --max-copies 0")
      == CommandResult { stdout: expected }
  })
}

// Two modules share a name, and the tasks 7 and 8 weren't recorded.
const gaps = `
  {"modules": [
    {"name": "app", "start": "0x1000", "size": "0x100", "functions": [
      {"name": "main", "start": "0x0", "size": "0x10"},
      {"name": "job", "start": "0x10", "size": "0x10"}]},
    {"name": "jit", "start": "0x5000", "size": "0x100"},
    {"name": "jit", "start": "0x9000", "size": "0x100"}],
   "tasks": [{"id": 1, "stack": ["0x1008"]}, {"id": 2, "stack": ["0x1008"], "parent": 7}],
   "samples": [
    {"stack": ["0x5010"], "count": 70},
    {"stack": ["0x9010"], "count": 30},
    {"stack": ["0x20"], "count": 4},
    {"stack": [], "count": 3},
    {"stack": ["0x1018"], "count": 9, "task": 1},
    {"stack": ["0x1018"], "count": 2, "task": 2},
    {"stack": ["0x1018"], "count": 1, "task": 8}]}
  `

test "a recording that lacks names, tasks or samples is still converted" with scenarios {
  expected = """
    gaps.json -> gaps.graph.json
    119 samples in 5 nodes
    Unknown in no module: 1 address, 4 self samples
    Unknown in jit: 1 address, 100 self samples
    Launched by an unrecorded task: 3 samples

    No lost calling context was found.

    empty.json -> empty.graph.json
    0 samples in 0 nodes

    No lost calling context was found.


    """
  with_tool(() => {
    write_file("gaps.json", gaps)
    write_file("empty.json", `{"samples": []}`)
    expect run_command("gaps.json empty.json -o out --max-copies 0")
      == CommandResult { stdout: expected }
  })
}

test "an overlap, a cycle of tasks or a misspelled field refuses just its own recording"
    with scenarios {
  overlap = `
    {"modules": [{"name": "app", "start": "0x1000", "size": "0x100", "functions": [
      {"name": "main", "start": "0x0", "size": "0x10"},
      {"name": "a", "start": "0x20", "size": "0x10"},
      {"name": "b", "start": "0x2f", "size": "0x10"}]}],
     "samples": [{"stack": ["0x1008"], "count": 1}]}
    `
  cycle = `
    {"tasks": [{"id": 1, "stack": [], "parent": 2}, {"id": 2, "stack": [], "parent": 1}],
     "samples": [{"stack": [], "count": 1, "task": 1}]}
    `
  with_tool(() => {
    write_file("overlap.json", overlap)
    write_file("cycle.json", cycle)
    write_file("good.json", recording_text(["main 7"]))
    write_file("typo.json", `{"samples": [{"stack": [], "cuont": 2}]}`)
    result = run_command("overlap.json cycle.json good.json typo.json -o out")
    expect result.exit_code == 1
    expect result.stdout
      == "good.json -> good.graph.json\n7 samples in 1 node\n\nNo lost calling context was found.\n\n"
    [first, second, third] = result.stderr.lines() else panic("three are refused")
    expect first == "callgraph: overlap.json: a and b overlap in app"
    expect second == "callgraph: cycle.json: task 1 launched itself"
    expect third.starts_with("callgraph: typo.json: samples[0].cuont: ")
  })
}

test "recordings with one name in two folders can't be converted together" with scenarios {
  with_tool(() => {
    write_file("old/a.json", recording_text(["main 7"]))
    write_file("a.json", recording_text(["main 7"]))
    result = run_command("old/a.json a.json -o out --replace")
    expect result.exit_code == 2 and result.stdout.is_empty()
    expect result.stderr.contains("would both become a.graph.json")
  })
}

// A pool whose three jobs each depend on its caller. Their four copies need room for five.
fn pool() -> List<Text> {
  var lines: List<Text> = ["A Run 1000", "B Run z 1000"]
  for job in 0..3 { lines.extend(["A Run g{job} x 100", "B Run g{job} y 100"]) }
  lines
}

test "a copy needs room for a node per caller in its name, even one that it shares" with scenarios {
  expected = """
    2,600 samples in 12 nodes

    Copies that keep their callers apart:
    inclusive   self  function <- callers
        1,300  1,000  Run <- A
          100      0  g0 <- Run <- A
          100      0  g1 <- Run <- A

    Calling context that the graph loses:
    misplaced   of  actual  implied  in  function <- callers
           50  100     100       50  x   g2 <- Run <- A
    """
  expect_report(pool(), "--max-copies 4", expected)
}

test "a copy that only the function in the last node calls for isn't made" with scenarios {
  var lines = pool() + ["A h 4", "B h m39 3"]
  for minor in 0..40 { lines.push("m{minor} {if minor < 15 { 9 } else { 1 }}") }
  expected = """
    2,767 samples in 30 nodes
    Folded into [other]: 25 functions, 28 self samples

    Copies that keep their callers apart:
    inclusive   self  function <- callers
        1,300  1,000  Run <- A
          100      0  g0 <- Run <- A
          100      0  g1 <- Run <- A
          100      0  g2 <- Run <- A

    Calling context that the graph loses:
    misplaced  of  actual  implied  in   function <- callers
            2   3       3        1  m39  h <- B
    """
  expect_report(lines, "--max-nodes 30 --min-percent 0", expected)
}

test "a worker's job is copied for its launcher, unless both threads run the same loop"
    with scenarios {
  recordings: List<(Str, List<Text>)> = [
    ("workers.json", ["main A Post => Worker Job x 60", "main B Post => Worker Job y 40"]),
    (
      "loop.json",
      ["main Run A Post => Worker Run Job x 60", "main Run B Post => Worker Run Job y 40"],
    ),
  ]
  expected = """
    workers.json -> workers.graph.json
    100 samples in 11 nodes

    Copies that keep their callers apart:
    inclusive  self  function <- callers
           40     0  Job <- Worker <- Post <- B
           40     0  Post <- B
           40     0  Worker <- Post <- B

    No lost calling context was found.

    loop.json -> loop.graph.json
    100 samples in 9 nodes

    Calling context that the graph loses:
    misplaced  of  actual  implied  in  function <- callers
           24  40      40       16  y   Job (innermost) <- Run <- Worker <- Post <- B


    """
  expect_reports(recordings, "", expected)
}

test "callers get a copy if they differ by a tenth, and a loss if they differ by less"
    with scenarios {
  recordings: List<(Str, List<Text>)> = [
    ("tenth.json", ["a f x 5500", "a f y 4500", "b f x 450", "b f y 550"]),
    ("less.json", ["a f x 5499", "a f y 4501", "b f x 450", "b f y 550"]),
  ]
  expected = """
    tenth.json -> tenth.graph.json
    11,000 samples in 6 nodes

    Copies that keep their callers apart:
    inclusive  self  function <- callers
        1,000     0  f <- b

    No lost calling context was found.

    less.json -> less.graph.json
    11,000 samples in 5 nodes

    Calling context that the graph loses:
    misplaced     of  actual  implied  in  function <- callers
           91  1,000     550      459  y   f <- b


    """
  expect_reports(recordings, "", expected)
}
