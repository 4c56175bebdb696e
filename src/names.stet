// Matches the names that --keep and --split are given with functions, and --fold's with modules.
import system
import ./function { Function }
import ./meaning { is_named }

// Returns those of the functions that any of the names matches.
pub fn named_functions(functions: [Function], names: [Text]) -> Set<Function> {
  claim every function in functions { result.has(function) == is_named(function, names) }

  if names.is_empty() { return Set() }
  wanted = Set.of(names)
  Set.of(functions.filter(function => names_of(function).any(name => wanted.has(name))))
}

// Returns the names that match none of the functions.
pub fn unmatched_names(functions: [Function], names: [Text]) -> List<Text> {
  names_not_in(functions.flat_map(function => names_of(function)), names)
}

// Returns the names that aren't `known`, once each and in byte order.
pub fn names_not_in(known: [Text], names: [Text]) -> List<Text> {
  Set.of(names).difference(Set.of(known)).keys().sorted_by(name => system.raw_name_bytes(name))
}

// These aren't labels, which depend on the other functions that a recording happens to have.
fn names_of(function: Function) -> List<Text> {
  if function.kind is not :function { return [] }
  module = function.module else return [function.name]
  [function.name, "{function.name} ({module})"]
}
