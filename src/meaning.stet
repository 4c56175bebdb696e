// What a recording says, for claims to compare the program's answers with. None of this is run, and
// it uses none of the program's code.
import ./recording { Address, Module, Symbol }

// The byte that an address stands for. A return address is just past its call.
pub spec fn code_of(address: Address, is_return_address: Bool) -> Int {
  u64(address) - if is_return_address { 1 } else { 0 }
}

pub spec fn covers(start: Address, size: Address, code: Int) -> Bool {
  u64(start) <= code < u64(start) + u64(size)
}

pub spec fn module_at(modules: [Module], code: Int) -> Module? {
  at = modules.find_where(module => covers(module.start, module.size, code)) else return none
  modules[at]
}

// The first listed function at this offset, followed by those that are inlined there.
pub spec fn names_at(symbols: [Symbol], offset: Int) -> [Text] {
  at = symbols.find_where(symbol => covers(symbol.start, symbol.size, offset)) else return []
  [symbols[at].name] + names_at(symbols[at].inlined, offset)
}
