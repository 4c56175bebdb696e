// What a frame of a stack, or a node of a graph, stands for.
import ./recording { Address }

pub type Kind =
  | function
  | unknown  // all of one module's addresses that no table names
  | other    // the functions that are folded together

pub data Function { name: Text, module: Text?, kind: Kind }

pub data UnknownAddress { module: Text?, offset: Address }

// Finds where each of the functions is in their list.
pub fn positions_in(functions: [Function]) -> Map<Function, Size> {
  claim every function, position in result { functions.get(position) == function }
  claim every function in functions { result.has(function) }

  var positions = Map<Function, Size>()
  for at, function in functions { positions[function] = at }
  positions
}
