// callgraph RECORDING... --out FOLDER
import cli
import codec
import io
import sha256 { sha256 }
import system
import ./convert { convert }
import ./graph { Graph, read_graph }
import ./recording { Invalid, Recording }
import ./report { RowLimit, report }
import ./settings { CopyLimit, NodeLimit, Percent, Settings }

// Files are only written by `io.save`, which replaces them whole.
claim never uses files except [files.read, io.lock, io.make_folders, io.save]

// The only file that a save can replace is one that was read and found to be a graph. Without
// --replace, that graph has the hash of the bytes that are being converted.
claim before io.save(path, _, _) {
  (last io.stat(path) returned found and found?.kind != :file)
    or (last io.read(path, _) returned contents
      and read_graph(contents) is some(kept)
      and ((last cli.read<Options>(_, _, _, _, _) returned options and options.replace)
        or (last Recording.parse(recorded) returned _ and kept.sha256 == hash_of(recorded))))
}

// What's saved is a graph with that hash, so a later run can tell whose it is.
claim before io.save(_, text, _) {
  if read_graph(text) returns saved {
    last Recording.parse(recorded) returned _ and saved?.sha256 == hash_of(recorded)
  }
}

// Converts sampled recordings into call graphs.
data Options {
  recordings: Files,
  out: cli.File,               // the folder for the graphs: NAME.json becomes NAME.graph.json there
  max_nodes: NodeLimit = 500,  // the most nodes that a graph may have
  max_copies: CopyLimit?,      // the most of those that may be automatic copies
  min_percent: Percent = 0.1,  // the smallest share of the samples for a node or a folded loss
  keep: List<cli.AnyText>,     // never fold the functions with this name
  split: List<cli.AnyText>,    // keep them, and give them a copy for each direct caller
  fold: List<cli.AnyText>,     // fold this module's functions into [other], however costly
  replace: Bool,               // replace a graph even if it was made from another recording
  top: RowLimit = 10,          // the most rows to print in each table
}

Options is cli.Cli {
  recordings as "RECORDING",
  out as "-o --out FOLDER",
  keep as "--keep NAME",
  split as "--split NAME",
  fold as "--fold MODULE"
}

type Files = List<cli.File> where it.size > 0

fn graph_name(recording: cli.File) -> Text {
  name = recording.text().split('/').last() else ""
  "{name.trim_suffix(".json")}.graph.json"
}

fn check_names_differ(recordings: [cli.File]) {
  var sources = Map<Text, Text>()
  for recording in recordings {
    name = graph_name(recording)
    if sources.get(name) is some(first) {
      fail cli.invalid("callgraph", "{first} and {recording.text()} would both become {name}")
    }

    sources[name] = recording.text()
  }
}

fn hash_of(contents: [u8]) -> Text { codec.hex(sha256(contents)) }

// The file is read once, so that the hash is of the bytes that are converted.
fn read_recording(file: cli.File) -> (Recording, Text) {
  contents = io.read(file.path())
  (Recording.parse(contents), hash_of(contents))
}

// Any file but a graph may be a recording, even if this program can't read it as one.
fn check_replaceable(contents: [u8], graph: Graph, name: Str, replace_any: Bool) {
  kept = read_graph(contents)
    else fail Invalid { reason: "its graph, {name}, would overwrite a file that isn't a graph" }
  if replace_any or kept.sha256 == graph.sha256 { return }

  which: Text = if kept.source is some(source) {
    "one made from other bytes, in {source}"
  } else {
    "one that doesn't name its recording"
  }

  fail Invalid { reason: "its graph, {name}, would overwrite {which} (--replace allows that)" }
}

fn save(graph: Graph, folder: Path, name: Str, replace_any: Bool) {
  text = graph.file_text()
  path: Path = "{folder}/{name}"
  io.make_folders(folder)

  // Runs take turns, or another could save its graph between the check and the save.
  _lock = io.lock("{folder}/")

  // `io.save` itself refuses what isn't a file.
  if io.stat(path)?.kind == :file { check_replaceable(io.read(path), graph, name, replace_any) }
  io.save(path, text)
}

fn convert_file(file: cli.File, options: Options) {
  settings = Settings {
    max_nodes: options.max_nodes,
    min_percent: options.min_percent,
    max_copies: options.max_copies,
    keep: options.keep.map(name => name.text()),
    split: options.split.map(name => name.text()),
    fold: options.fold.map(name => name.text()),
  }

  (recording, hash) = read_recording(file)
  graph = Graph { ..convert(recording, settings), source: file.text(), sha256: hash }
  save(graph, options.out.path(), graph_name(file), options.replace)
  title = "{file.text()} -> {graph_name(file)}"
  Console.print(report(graph, title, options.top, settings.keep + settings.split, settings.fold))
}

fn report_error(message: Str) -> u8 { io.report(1, "callgraph: {system.unquoted_line(message)}") }

fn main() -> u8 {
  options = cli.read<Options>("callgraph") catch e { return cli.report(e) }
  check_names_differ(options.recordings) catch e { return cli.report(e) }

  // One bad recording shouldn't hold up the rest of an archive.
  var exit_code: u8 = 0
  for file in options.recordings {
    convert_file(file, options) catch e {
      exit_code = match e {
        Invalid(invalid) => report_error("{file.text()}: {invalid.reason}")
        io.Error(error) => report_error("{error.unquoted()}")
      }
    }
  }

  exit_code
}
