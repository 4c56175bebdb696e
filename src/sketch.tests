// Builds recordings for tests from short descriptions.
import ./call_tree { CallTree }
import ./function { Function }
import ./recording { Address, Module, Recording, Sample, Symbol, Task }

table Library | start: u64 {
  gl          | 0x2000
  net         | 0x3000
  app         | 0x1000
  libc        | 0x4000
  libm        | 0x5000
}

const slot_size = 0x10

// Each line is a stack, outermost frame first, and its count, as in "main paint+blend 3".
// - "paint+blend" is an address in `paint`, where `blend` is inlined. Both are in the module "app".
// - "init@gl" is a function of another Library.
// - "?gl" and "?net" are unknown addresses in those modules, and "?" is in no module. They're at
//   the offset that the first function to be named gets, so that one can't be in "gl" or "net", or
//   it would cover the unknown address.
// - "main post => loop job" is a worker's stack, "loop job", in a task that "main post" launched.
pub fn recording_of(lines: [Text]) -> Recording {
  var slots = List<Text>(), tasks = List<Task>(), samples = List<Sample>()
  for line in lines {
    words = line.words().list()
    count = words[words.size - 1].to_int() else panic("a line ends with its count")
    var stack = List<Address>(), task: Int? = none
    for word in words[..words.size - 1] {
      if word == "=>" {
        tasks.push(Task { id: tasks.size, stack: replace(edit stack, []), parent: task })
        task = tasks.size - 1
      } else {
        stack.insert(0, address_of(word, edit slots))
      }
    }

    samples.push(Sample { stack, count, task })
  }

  var tables = Map<Text, List<Symbol>>()
  for slot, word in slots {
    (names, module) = word.cut('@')
    tables.get_or_insert(module else "app", []).push(symbol_of(names, slot))
  }

  Recording {
    modules: Library.all.map(library => {
      functions = tables.get(library.name) else []
      Module { name: library.name, start: Address(library.start), size: Address(0x1000), functions }
    }),
    tasks,
    samples,
  }
}

fn address_of(word: Str, edit slots: List<Text>) -> Address {
  match word {
    "?" => Address(0x8)
    "?gl" => Address(0x2008)
    "?net" => Address(0x3008)
    else => {
      slots.push_unique(word)
      slot = slots.find(word) else panic("it was just added")
      library = Library.from_name(word.cut('@').1 else "app") else panic("no such module")
      Address(library.start + u64(slot * slot_size + 8))
    }
  }
}

fn symbol_of(word: Str, slot: Int) -> Symbol {
  (name, rest) = word.cut('+')
  Symbol {
    name,
    start: Address(u64(slot * slot_size)),
    size: Address(slot_size),
    inlined: if rest is some(inner) { [symbol_of(inner, slot)] } else { [] },
  }
}

// Lists the stacks that a tree holds, as `recording_of` takes them.
pub fn stacks_in(tree: CallTree, functions: [Function]) -> List<Text> {
  var paths = List<Text>(), stacks = List<Text>()
  for at, frame in tree.frames {
    function = functions[frame.function]
    name = if function.kind is :unknown { "?{function.module else ""}" } else { function.name }
    separator = match frame.link {
      :call => " "
      :inlined => "+"
      :launch => " => "
    }

    paths.push(if frame.parent is some(parent) { "{paths[parent]}{separator}{name}" } else { name })
    if tree.own[at] > 0 { stacks.push("{paths[at]} {tree.own[at]}") }
  }

  stacks
}
