// What a frame of a stack, or a node of a graph, stands for.
import ./recording { Address }

pub type Kind =
  | function
  | unknown  // all of one module's addresses that no table names
  | other    // the functions that are folded together

pub data Function { name: Text, module: Text?, kind: Kind }

pub data UnknownAddress { module: Text?, offset: Address }
