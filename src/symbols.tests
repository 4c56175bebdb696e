import random
import ./drawn { draw_base, draw_modules, space_size }
import ./plain_stacks { Found, look_up }

fn symbol(name: Str, start: u64, size: u64, inlined: List<Symbol> = []) -> Symbol {
  Symbol { name, start: Address(start), size: Address(size), inlined }
}

fn module(name: Str, start: u64, size: u64, functions: List<Symbol> = []) -> Module {
  Module { name, start: Address(start), size: Address(size), functions }
}

fn sample_symbols() -> Symbols {
  paint = symbol("paint", 0x10, 0x10, [symbol("blend", 0x14, 8, [symbol("min", 0x18, 4)])])
  Symbols.new([
    module("gl", 0x2000, 0x100),
    module("app", 0x1000, 0x100, [symbol("exit", 0x20, 4), paint, symbol("label", 0x12, 0)]),
  ])
}

fn describe(symbols: Symbols, address: u64, is_return_address: Bool = false) -> Text {
  found = symbols.locate(Address(address), is_return_address)
  "{found.module else "nowhere"}+{found.offset} {found.functions.join(" ")}".trim()
}

fn refusal(modules: [Module]) -> Text {
  _ = Symbols.new(modules) catch e { return e.reason }
  "accepted"
}

test "an address names its function and those inlined at that place" {
  symbols = sample_symbols()
  expect describe(symbols, 0x1010) == "app+0x10 paint"
  expect describe(symbols, 0x1014) == "app+0x14 paint blend"
  expect describe(symbols, 0x101b) == "app+0x1b paint blend min"
  expect describe(symbols, 0x101c) == "app+0x1c paint"
  expect describe(symbols, 0x1020) == "app+0x20 exit"
}

test "a return address belongs to the call before it" {
  symbols = sample_symbols()
  expect describe(symbols, 0x1020, is_return_address: true) == "app+0x20 paint"
  expect describe(symbols, 0x1014, is_return_address: true) == "app+0x14 paint"
  expect describe(symbols, 0x1100, is_return_address: true) == "app+0x100"
  expect describe(symbols, 0, is_return_address: true) == "nowhere+0x0"
}

test "an address in a gap isn't given to the function before it" {
  symbols = sample_symbols()
  expect describe(symbols, 0x1024) == "app+0x24"
  expect describe(symbols, 0x100f) == "app+0xf"
  expect describe(symbols, 0x2000) == "gl+0x0"
  expect describe(symbols, 0x1100) == "nowhere+0x1100"
}

test "a module can reach the last address, but not go past it" {
  last = u64.max_value()
  symbols = Symbols.new([module("kernel", last - 1, 2, [symbol("idle", 1, 1)])])
  expect describe(symbols, last) == "kernel+0x1 idle"
  expect refusal([module("kernel", last - 1, 3)]) == "kernel doesn't fit inside the address space"
}

test "of functions that share a body, the first is used" {
  symbols = Symbols.new([module("app", 0, 8, [symbol("z", 0, 4), symbol("a", 0, 4)])])
  expect describe(symbols, 1) == "app+0x1 z"
}

test "tables that contradict themselves are refused" {
  expect refusal([module("a", 0, 5), module("b", 4, 5)]) == "a and b overlap in the address space"
  expect refusal([module("a", 0, 5), module("b", 0, 5)]) == "a and b overlap in the address space"
  expect refusal([module("m", 0, 9, [symbol("f", 0, 4), symbol("g", 3, 4)])])
    == "f and g overlap in m"
  expect refusal([module("m", 0, 9, [symbol("f", 8, 2)])]) == "f doesn't fit inside m"
  expect refusal([module("m", 0, 9, [symbol("f", 2, 4, [symbol("g", 1, 2)])])])
    == "g doesn't fit inside f"
}

fn expect_plain_lookup(modules: [Module], base: u64) {
  symbols = Symbols.new(modules)
  for offset in 0..space_size {
    address = Address(base + u64(offset))
    for is_return_address in [false, true] {
      found = symbols.locate(address, is_return_address)
      names = found.functions.map(name => "{name}")
      expect Found { module: found.module, offset: found.offset, names }
        == look_up(modules, address, is_return_address)
    }
  }
}

test "every address of drawn tables is named as a plain search names it" (seed: u64) {
  var rng = random.new(seed)
  base = draw_base(edit rng)
  expect_plain_lookup(draw_modules(edit rng, base), base)
}

test "two symbols are refused just if they partly overlap, or one sticks out" {
  (f_start, f_size) = (u64(each(0..5)), u64(each(0..4)))
  (g_start, g_size) = (u64(each(0..5)), u64(each(0..4)))
  pair: List<Symbol> = [symbol("f", f_start, f_size), symbol("g", g_start, g_size)]
  modules = [module("m", 0, 9, [symbol("owner", 1, 4, pair)])]

  in_f = List.filled_by(Int(f_size), at => Int(f_start) + at)
  in_g = List.filled_by(Int(g_size), at => Int(g_start) + at)
  is_valid =
    (in_f + in_g).all(at => 1 <= at < 5) and (in_f == in_g or not in_f.any(at => in_g.has(at)))
  expect (refusal(modules) == "accepted") == is_valid
  if is_valid { expect_plain_lookup(modules, 0) }
}
