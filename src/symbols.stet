// Finds the module and the functions that an address belongs to.
part proofs/spans

import ./meaning { code_of, covers, module_at, names_at }
import ./recording { Address, Invalid, Module, Symbol }

pub type Symbols { modules: List<Span>, pub readonly tables: ProofOnly<List<Module>> }
  claim are_in_order(@modules)
  claim every code: i128 { agree_at(@modules, @tables, code) }

// The addresses from `start` up to `end`, which belong to a module or a function. The spans inside
// it are sorted and don't overlap. The bounds are i128s because `end` can be 2^64.
type Span { name: Text, start: i128, end: i128, inside: List<Span> }
  claim are_in_order(@inside)

pub data Location {
  module: Str?,
  offset: Address,       // from the start of the module, or from 0 if there's none
  functions: List<Str>,  // the outermost first, then those inlined into it. Empty if unknown.
}

pub fn Symbols.new(modules: [Module]) -> Symbols {
  claim if succeeds { result.tables == modules }

  var spans = List<Span>()
  for at, module in modules {
    invariant spans.size == at and every i in 0..at { stands_for(spans[i], modules[i]) }

    start = widen(module.start)
    spans.push(
      span_of(module.name, start, start + widen(module.size), module.functions, base: start)
    )
  }

  Symbols {
    modules: arrange(spans, "the address space", 0, i128(1) << 64),
    tables: proof_only(modules),
  }
}

// A return address is just past its call, so it may be in the next function, or past the end of an
// inlined one. The byte before it is part of the call.
pub fn Symbols.locate(self, address: Address, is_return_address: Bool) -> Location {
  // The answer is what a plain search of the recording's tables finds.
  claim if module_at(@tables, code_of(address, is_return_address)) is some(module) {
    result.module == module.name
      and u64(result.offset) == u64(address) - u64(module.start)
      and result.functions
        == names_at(module.functions, code_of(address, is_return_address) - u64(module.start))
  } else {
    result.module is none and result.offset == address and result.functions.is_empty()
  }

  code = widen(address) - if is_return_address { 1 } else { 0 }
  prove agree_at(@modules, @tables, code)
  module = span_at(@modules, code)
    else return Location { module: none, offset: address, functions: [] }

  var functions = List<Str>(), inside: [Span] = module.inside
  while span_at(inside, code) is some(function) {
    invariant functions + names_in(inside, code) == names_in(module.inside, code)

    functions.push(function.name)
    inside = function.inside
  }

  Location { module: module.name, offset: Address(u64(widen(address) - module.start)), functions }
}

fn widen(address: Address) -> i128 { i128(u64(address)) }

fn span_at(spans: [Span], code: i128) -> read Span? {
  proved require are_in_order(spans)
  claim result == span_with(spans, code)

  span = try spans.get(spans.partition_point(span => span.start <= code) - 1)
  if code < span.end { span } else { none }
}

// The JSON reader limits how deeply symbols nest, and so how deeply this recurses.
fn span_of(name: Str, start: i128, end: i128, symbols: [Symbol], base: i128) -> Span {
  claim if succeeds {
    result.name == name and result.start == start and result.end == end
  }

  claim if succeeds {
    every code: i128 {
      names_in(result.inside, code) == names_at(symbols, code - base)
    }
  }

  // A linker gives identical functions one body. The name that's listed first stands for them all.
  var seen = Set<(Address, Address)>(), inside = List<Span>()
  for at, symbol in symbols {
    invariant every range in seen {
      any earlier in symbols[..at] { earlier.start == range.0 and earlier.size == range.1 }
    }

    invariant every code: i128 {
      names_in(inside, code) == names_at(symbols[..at], code - base)
    }

    if not seen.add((symbol.start, symbol.size)) { continue }
    from = base + widen(symbol.start)
    inside.push(span_of(symbol.name, from, from + widen(symbol.size), symbol.inlined, base))
  }

  Span { name, start, end, inside: arrange(inside, name, start, end) }
}

// Sorts the spans that are inside `owner`, and refuses any that would make an address ambiguous.
fn arrange(take spans: List<Span>, owner: Str, start: i128, end: i128) -> List<Span> {
  claim if succeeds { are_in_order(result) }
  claim if succeeds {
    every code: i128 { span_with(result, code) == span_with(old spans, code) }
  }

  spans.retain(span => span.start < span.end)
  spans.sort_by(span => span.start)

  for at, span in spans {
    if span.start < start or span.end > end {
      fail Invalid { reason: "{span.name} doesn't fit inside {owner}" }
    }

    if at > 0 and spans[at - 1].end > span.start {
      fail Invalid { reason: "{spans[at - 1].name} and {span.name} overlap in {owner}" }
    }
  }

  spans
}
