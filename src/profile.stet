// Turns a recording's stacks of addresses into a call tree of functions.
import ./call_tree { Builder, CallTree, Frame, Link, Tally }
import ./recording { Address, Recording }
import ./symbols { Symbols }

pub type Kind =
  | function
  | unknown  // all of one module's addresses that no table names

pub data Function { name: Text, module: Text?, kind: Kind }

pub data UnknownAddress { module: Text?, offset: Address }

// The tree's frames refer to `functions` by position. Only functions that were sampled are listed.
pub data Profile {
  functions: List<Function>,
  tree: CallTree,
  unknown: Map<UnknownAddress, Int>,  // each with the samples that stopped there
}

pub fn Profile.of(recording: Recording) -> Profile {
  claim if succeeds {
    result.tree.own.sum() == recording.samples.sum(sample => sample.count)
  }

  _ = recording.total()  // Every later count is at most the total, so none can overflow.
  var resolver = Resolver { symbols: Symbols.new(recording.modules) }, tallies = List<Tally>()
  for sample in recording.samples {
    frame = resolver.add_sample(sample.stack, sample.count)
    tallies.push(Tally { frame, count: sample.count })
  }

  Profile {
    functions: resolver.functions.keys(),
    tree: resolver.builder.finish(tallies),
    unknown: resolver.unknown,
  }
}

// What is at one address: a function and those inlined into it, or a module's unknown code.
type Site = named(List<Size>) | unknown(function: Size, address: UnknownAddress)

type Resolver {
  symbols: Symbols,
  builder: Builder = Builder.new(),
  functions: Map<Function, Size> = Map(),
  unknown: Map<UnknownAddress, Int> = Map(),
  sites: Map<(Address, Bool), Site> = Map(),  // by address, and whether it's a return address
}

// Adds a sample's stack to the tree, and returns its innermost frame.
fn Resolver.add_sample(edit self, stack: [Address], count: Int) -> Size {
  running = stack.first() else {
    function = @function_id(Function { name: "[no stack]", module: none, kind: :function })
    return @builder.enter(Frame { parent: none, function, link: :call })
  }

  var caller: Size? = none
  for address in reverse stack[1..] {
    caller = @add_address(address, is_return_address: true, parent: caller, link: :call)
  }

  frame = @add_address(running, is_return_address: false, parent: caller, link: :call)
  if @sites[(running, false)] is :unknown(_, address) { @unknown[address] += count }
  frame
}

// Adds the frames for one address, and returns the innermost.
fn Resolver.add_address(
  edit self,
  address: Address,
  is_return_address: Bool,
  parent: Size?,
  link: Link,
) -> Size {
  key = (address, is_return_address)
  if not @sites.has(key) { @sites[key] = @resolve(address, is_return_address) }

  match @sites[key] {
    :unknown(function, _) => @builder.enter_group(Frame { parent, function, link })
    :named(functions) => {
      var frame = @builder.enter(Frame { parent, function: functions[0], link })
      for function in functions[1..] {
        frame = @builder.enter(Frame { parent: frame, function, link: :inlined })
      }

      frame
    }
  }
}

fn Resolver.resolve(edit self, address: Address, is_return_address: Bool) -> Site {
  location = @symbols.locate(address, is_return_address)
  module: Text? = location.module
  if location.functions.is_empty() {
    unknown = UnknownAddress { module, offset: location.offset }
    _ = @unknown.get_or_insert(unknown, 0)
    return :unknown(@function_id(Function { name: "[unknown]", module, kind: :unknown }), unknown)
  }

  functions = location.functions.map(name => Function { name, module, kind: :function })
  :named(functions.map(function => @function_id(function)))
}

fn Resolver.function_id(edit self, function: Function) -> Size {
  @functions.get_or_insert(function, @functions.size)
}
