// Which recordings the command accepts, and what it makes of their addresses and gaps.
import server/scenarios { CommandResult, read_file, run_command, write_file }
import /src/main { recording_text, saved_graph, with_tool }

test "a bad recording is reported, and the others are still converted" with scenarios {
  with_tool(() => {
    write_file("bad.json", `{"samples": [{"stack": ["7"]}]}`)
    result = run_command("missing bad.json a.json -o out")
    expect result.exit_code == 1
    expect result.stderr.lines() == [
      "callgraph: missing: no such file or folder",
      "callgraph: bad.json: samples[0].stack[0]: must be 0x and a hex number of up to 64 bits",
    ]
    expect read_file("out/bad.graph.json") is none
    expect saved_graph("out/a.graph.json").samples == 4
  })
}

test "an overlap, a cycle of tasks or a misspelled field refuses just its own recording"
    with scenarios {
  overlap = `
    {"modules": [{"name": "app", "start": "0x1000", "size": "0x100", "functions": [
      {"name": "main", "start": "0x0", "size": "0x10"},
      {"name": "a", "start": "0x20", "size": "0x10"},
      {"name": "b", "start": "0x2f", "size": "0x10"}]}],
     "samples": [{"stack": ["0x1008"], "count": 1}]}
    `
  cycle = `
    {"tasks": [{"id": 1, "stack": [], "parent": 2}, {"id": 2, "stack": [], "parent": 1}],
     "samples": [{"stack": [], "count": 1, "task": 1}]}
    `
  with_tool(() => {
    write_file("overlap.json", overlap)
    write_file("cycle.json", cycle)
    write_file("good.json", recording_text(["main 7"]))
    write_file("typo.json", `{"samples": [{"stack": [], "cuont": 2}]}`)
    result = run_command("overlap.json cycle.json good.json typo.json -o out")
    expect result.exit_code == 1
    expect result.stdout
      == "good.json -> good.graph.json\n7 samples in 1 node\n\nNo lost calling context was found.\n\n"
    [first, second, third] = result.stderr.lines() else panic("three are refused")
    expect first == "callgraph: overlap.json: a and b overlap in app"
    expect second == "callgraph: cycle.json: task 1 launched itself"
    expect third.starts_with("callgraph: typo.json: samples[0].cuont: ")
  })
}

// `alloc` and `malloc` share a body. `paint` has two stretches, and `blend` is inlined in one.
const edges = `
  {"modules": [{"name": "app", "start": "0x1000", "size": "0x100", "functions": [
    {"name": "main", "start": "0x0", "size": "0x10"},
    {"name": "paint", "start": "0x10", "size": "0x10", "inlined": [
      {"name": "blend", "start": "0x14", "size": "0x8"}]},
    {"name": "alloc", "start": "0x20", "size": "0x10"},
    {"name": "malloc", "start": "0x20", "size": "0x10"},
    {"name": "paint", "start": "0x40", "size": "0x10"}]}],
   "samples": [
    {"stack": ["0x1020", "0x1020", "0x1010"], "count": 40},
    {"stack": ["0x102f", "0x101c", "0x1010"], "count": 30},
    {"stack": ["0x1020", "0x1050", "0x1010"], "count": 15},
    {"stack": ["0x1020", "0x1014", "0x1010"], "count": 10},
    {"stack": ["0x1030", "0x1010"], "count": 5}]}
  `

test "addresses at the edges of functions get the right names and callers" with scenarios {
  expected = """
    edges.json -> edges.graph.json
    100 samples in 6 nodes
    Unknown in app: 1 address, 5 self samples
    No function matches: malloc

    Copies that keep their callers apart:
    inclusive  self  function <- callers
           65    65  alloc <- paint
           30    30  alloc <- blend

    No lost calling context was found.


    """
  with_tool(() => {
    write_file("edges.json", edges)
    expect run_command("edges.json -o out --split alloc --keep malloc --max-copies 0")
      == CommandResult { stdout: expected }
  })
}

// Two modules share a name, and the tasks 7 and 8 weren't recorded.
const gaps = `
  {"modules": [
    {"name": "app", "start": "0x1000", "size": "0x100", "functions": [
      {"name": "main", "start": "0x0", "size": "0x10"},
      {"name": "job", "start": "0x10", "size": "0x10"}]},
    {"name": "jit", "start": "0x5000", "size": "0x100"},
    {"name": "jit", "start": "0x9000", "size": "0x100"}],
   "tasks": [{"id": 1, "stack": ["0x1008"]}, {"id": 2, "stack": ["0x1008"], "parent": 7}],
   "samples": [
    {"stack": ["0x5010"], "count": 70},
    {"stack": ["0x9010"], "count": 30},
    {"stack": ["0x20"], "count": 4},
    {"stack": [], "count": 3},
    {"stack": ["0x1018"], "count": 9, "task": 1},
    {"stack": ["0x1018"], "count": 2, "task": 2},
    {"stack": ["0x1018"], "count": 1, "task": 8}]}
  `

test "a recording that lacks names, tasks or samples is still converted" with scenarios {
  expected = """
    gaps.json -> gaps.graph.json
    119 samples in 5 nodes
    Unknown in no module: 1 address, 4 self samples
    Unknown in jit: 1 address, 100 self samples
    Launched by an unrecorded task: 3 samples

    No lost calling context was found.

    empty.json -> empty.graph.json
    0 samples in 0 nodes

    No lost calling context was found.


    """
  with_tool(() => {
    write_file("gaps.json", gaps)
    write_file("empty.json", `{"samples": []}`)
    expect run_command("gaps.json empty.json -o out --max-copies 0")
      == CommandResult { stdout: expected }
  })
}
