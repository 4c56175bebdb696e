// A recording, as its JSON file holds it.
import json { Json }

// An address, an offset or a size in bytes. It's written as a hex string, since many JSON writers
// round numbers as large as addresses are.
pub type Address = distinct u64

pub Address is Shown {
  fn text(self) -> Text { "0x{u64(self).hex(1)}" }
}

pub Address is FromText {
  misfit = "must be 0x and a hex number of up to 64 bits"

  fn read(text: Str) -> Address? {
    digits = try text.strip_prefix("0x")
    Address(try digits.parse_digits_u64(16))
  }
}

pub data Recording { modules: List<Module> = [], tasks: List<Task> = [], samples: List<Sample> }

// A program or library, loaded at the address `start`.
pub data Module { name: Name, start: Address, size: Address, functions: List<Symbol> = [] }

// A stretch of one function's code. `start` is an offset from the start of the module, and
// `inlined` lists the code of other functions that the compiler put inside this stretch.
pub data Symbol { name: Name, start: Address, size: Address, inlined: List<Symbol> = [] }

// Work that was handed to a worker. `stack` launched it, and consists only of return addresses.
// `parent` is the task that the launching thread was itself running.
pub data Task { id: Int, stack: List<Address>, parent: Int? = none }

// A stack, innermost frame first, that was seen `count` times while its thread ran `task`.
pub data Sample { stack: List<Address>, count: Count = 1, task: Int? = none }

pub type Name = Text where not it.is_empty(), "can't be empty"
pub type Count = Int where it >= 1

pub Recording is Json

// Why a recording can't be converted.
pub data Invalid { reason: Text }

pub fn Recording.parse(source: [u8]) -> Recording {
  // A misspelled "count" would change the totals, so unknown fields are refused.
  json.decode_strict<Recording>(source) catch e {
    fail Invalid { reason: if e.path.is_empty() { "{e.reason}" } else { "{e.path}: {e.reason}" } }
  }
}

pub fn Recording.total(self) -> Int {
  claim fails == (@samples.sum(sample => sample.count) > Int.max_value())
  claim if succeeds { result == @samples.sum(sample => sample.count) }

  var total = 0
  for sample in @samples {
    total = total.checked_add(sample.count)
      else fail Invalid { reason: "the sample counts add up to more than {Int.max_value()}" }
  }

  total
}
