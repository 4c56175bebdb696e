// What the command saves, and which files it never replaces.
import random
import server/scenarios {
  CommandResult, check_all_or_nothing, check_concurrent, read_file, run_command, write_file,
}
import /src/main { recording_text, saved_graph, with_tool }

// The hash is the one that sha256sum prints.
test "a graph has its recording's path as it was typed, and the hash of its bytes" with scenarios {
  with_tool(() => {
    write_file("old/c.json", "\{\"samples\": []}\n")
    expect run_command("./old//c.json -o out").exit_code == 0
    graph = saved_graph("out/c.graph.json")
    expect graph.source == "./old//c.json"
    expect graph.sha256 == "8ea387d0cafc09e02115304bbb6c6f80b9a5088dd064184dec24a70b8590bbc0"
  })
}

test "two recordings can't share a graph's name" with scenarios {
  with_tool(() => {
    write_file("b.json", recording_text([]))
    result = run_command(each("b.json old/b -o out", "b.json old/b -o out --replace"))
    expect result.exit_code == 2
    expect result.stderr.contains("would both become b.graph.json")
    expect read_file("out/b.graph.json") is none
  })
}

test "recordings with one name in two folders can't be converted together" with scenarios {
  with_tool(() => {
    write_file("old/a.json", recording_text(["main 7"]))
    write_file("a.json", recording_text(["main 7"]))
    result = run_command("old/a.json a.json -o out --replace")
    expect result.exit_code == 2 and result.stdout.is_empty()
    expect result.stderr.contains("would both become a.graph.json")
  })
}

test "a graph never overwrites a recording" with scenarios {
  with_tool(() => {
    precious = recording_text(["main 1"])
    write_file("a.graph.json", precious)
    result = run_command(each("a.json a.graph.json -o .", "a.json a.graph.json -o . --replace"))
    expect result.exit_code == 1
    expect result.stderr
      == "callgraph: a.json: its graph, a.graph.json, would overwrite a file that isn't a graph\n"
    expect read_file("a.graph.json") == precious
  })
}

test "a graph never overwrites a recording that isn't named in the run" with scenarios {
  with_tool(() => {
    precious = recording_text(["main 1"])
    write_file("old/a.graph.json", precious)
    expect run_command("a.json -o old") == CommandResult {
      exit_code: 1,
      stderr: "callgraph: a.json: its graph, a.graph.json, would overwrite a file that isn't a graph\n",
    }

    expect read_file("old/a.graph.json") == precious
  })
}

test "a graph never overwrites a damaged recording that's named in the run" with scenarios {
  with_tool(() => {
    write_file("a.graph.json", `{"samples": [`)
    expect run_command("a.json a.graph.json -o .").exit_code == 1
    expect read_file("a.graph.json") == `{"samples": [`
  })
}

test "a graph never overwrites a recording that has a mistake in it and isn't named"
    with scenarios {
  with_tool(() => {
    precious =
      each(`{"samples": [{"stack": []}], "browser": "57"}`, `{"samples": [{"stack": []}, {"st`)
    write_file("old/a.graph.json", precious)
    expect run_command(each("a.json -o old", "a.json -o old --replace")).exit_code == 1
    expect read_file("old/a.graph.json") == precious
  })
}

test "a graph is kept if a later run has another recording of the same name" with scenarios {
  with_tool(() => {
    write_file("old/a.json", recording_text(["main 9"]))
    expect run_command("old/a.json -o out").exit_code == 0
    expect run_command("a.json -o out") == CommandResult {
      exit_code: 1,
      stderr: "callgraph: a.json: its graph, a.graph.json, would overwrite one made from other bytes, in old/a.json (--replace allows that)\n",
    }

    expect saved_graph("out/a.graph.json").samples == 9
  })
}

test "a graph replaces an earlier one, unless its recording is refused" with scenarios {
  with_tool(() => {
    expect run_command("a.json -o out").exit_code == 0
    write_file("a.json", recording_text(["main ?gl 9"]))
    expect run_command("a.json -o out --replace --max-nodes 1").exit_code == 1
    expect saved_graph("out/a.graph.json").samples == 4
    expect run_command("a.json -o out --replace").exit_code == 0
    expect saved_graph("out/a.graph.json").samples == 9
  })
}

test "a graph is replaced even if it's named in the run, as a pattern would name it"
    with scenarios {
  with_tool(() => {
    expect run_command("a.json -o .").exit_code == 0
    write_file("a.json", recording_text(["main 9"]))
    expect run_command("a.graph.json a.json -o . --replace").stderr.lines().size == 1
    expect saved_graph("a.graph.json").samples == 9
  })
}

test "each recording of a batch is converted or refused by itself" with scenarios {
  with_tool(() => {
    write_file("old/a.json", recording_text(["main layout 7"]))
    write_file("b.json", recording_text(["main 7"]))  // This has the bytes of old/b.
    write_file("d.json", recording_text(["main 1"]))
    write_file("old/d.graph.json", recording_text(["main 2"]))
    expect run_command("a.json old/b -o old").exit_code == 0

    moved = run_command("old/a.json b.json -o old --max-nodes 2")
    expect moved.exit_code == 1 and moved.stderr.contains(", in a.json (--replace")
    expect moved.stdout
      == "b.json -> b.graph.json\n7 samples in 1 node\n\nNo lost calling context was found.\n\n"

    forced = run_command("d.json old/a.json -o old --replace")
    expect forced.exit_code == 1 and forced.stdout.starts_with("old/a.json -> a.graph.json\n")
    expect forced.stderr
      == "callgraph: d.json: its graph, d.graph.json, would overwrite a file that isn't a graph\n"
    expect read_file("old/d.graph.json") == recording_text(["main 2"])

    expect run_command("a.json -o old").stderr.contains(", in old/a.json (--replace")
  })
}

test "in any series of runs, only --replace gives a graph's name to other bytes" (seed: u64)
    with scenarios {
  var rng = random.new(seed)

  // The first two are the same recording in other bytes.
  texts: List<Text> = [
    recording_text(["main 1"]),
    recording_text(["main 1"]) + " ",
    recording_text(["a b 2"]),
  ]
  with_tool(() => {
    var owners = Map<Text, (Text, Text)>()  // the bytes behind each graph, and their latest path
    for _ in 0..6 {
      name: Text = ["a", "b"][rng.below(2)]
      path = "{["", "old/"][rng.below(2)]}{name}{["", ".json"][rng.below(2)]}"
      text = texts[rng.below(texts.size)]
      write_file(path, text)
      before = read_file("out/{name}.graph.json")
      flag = ["", "", "", " --replace"][rng.below(4)]
      result = run_command("{path} -o out --max-nodes {1 + rng.below(2)}{flag}")
      if flag.is_empty() and owners.get(name) is some((owner, source)) and owner != text {
        expect result.exit_code == 1 and result.stdout.is_empty()
        expect result.stderr.contains(" {source} (--replace")
        expect read_file("out/{name}.graph.json") == before
      } else {
        expect result.exit_code == 0
        owners[name] = (text, path)
      }

      expect saved_graph("out/{name}.graph.json").source == owners[name].1
    }
  })
}

const graph_without_a_source = `
  {"samples":3,"nodes":[
  {"id":0,"name":"paint","module":"app","kind":"function","self":3,"inclusive":3},
  {"id":1,"name":"main","module":"app","kind":"function","self":0,"inclusive":3}],"calls":[
  {"callee":1,"samples":3,"kinds":["call"]},{"caller":1,"callee":0,"samples":3,"kinds":["call"]}],
  "lost":[],"unknown":[],"folded":[],"unjoined":0}
  `

test "a graph from before they named their recordings needs --replace" with scenarios {
  with_tool(() => {
    write_file("c.json", recording_text(["main paint 3"]))
    write_file("old/c.graph.json", graph_without_a_source)
    refused = run_command("c.json a.json -o old")
    expect refused.exit_code == 1 and refused.stdout.starts_with("a.json -> a.graph.json\n")
    expect refused.stderr
      == "callgraph: c.json: its graph, c.graph.json, would overwrite one that doesn't name its recording (--replace allows that)\n"
    expect read_file("old/c.graph.json") == graph_without_a_source

    expect run_command("c.json -o old --replace").exit_code == 0
    expect run_command("c.json -o old").exit_code == 0
    expect saved_graph("old/c.graph.json").source == "c.json"
  })
}

test "a graph from before `mixed` and `uncompared` is replaced like any other" with scenarios {
  with_tool(() => {
    expect run_command("a.json -o out").exit_code == 0
    current = read_file("out/a.graph.json") else panic("no graph")
    older = current.replace(`"mixed":[],`, "").replace(`"uncompared":[],`, "")
    expect not older.contains("mixed") and not older.contains("uncompared")

    write_file("out/a.graph.json", older)
    write_file("old/a.json", recording_text(["main 9"]))
    expect run_command("old/a.json -o out").stderr.contains("made from other bytes")
    expect run_command("a.json -o out").exit_code == 0
    expect read_file("out/a.graph.json") == current
  })
}

test "of two runs at once that want one name, only one gets it" with scenarios {
  with_tool(() => {
    write_file("old/a.json", recording_text(["main 9"]))
    check_concurrent("a.json -o out", "old/a.json -o out")
    results = [run_command("a.json -o out"), run_command("old/a.json -o out")]
    expect results.count(result => result.exit_code == 0) == 1
  })
}

test "whatever fails, a graph is the old one or the new one" with scenarios {
  with_tool(() => {
    expect run_command("a.json -o old --max-nodes 2").exit_code == 0
    check_all_or_nothing("a.json -o old")
  })
}
