fn refusal(source: Str) -> Text {
  _ = Recording.parse(source).total() catch e { return e.reason }
  "accepted"
}

test "a recording has modules, nested symbols and counted stacks" {
  source = `
    {"modules": [{"name": "app", "start": "0x1000", "size": "0x100", "functions": [
      {"name": "main", "start": "0x0", "size": "0x20", "inlined": [
        {"name": "helper", "start": "0x8", "size": "0x4"}]}]}],
     "samples": [{"stack": ["0x1009", "0xFFFFffffFFFFffff"], "count": 3}, {"stack": []}]}
    `
  recording = Recording.parse(source)
  expect recording.modules[0].functions[0].inlined[0].name == "helper"
  expect recording.samples[0].stack == [Address(0x1009), Address(u64.max_value())]
  expect recording.total() == 4
}

test "an address reads back as it's printed" (number: u64) {
  expect Address.read("{Address(number)}") == Address(number)
}

test "an address has to be hex, and fit in 64 bits" {
  expect Address.read(each("", "0x", "12", "0x-1", "0xg", "0x10000000000000000")) is none
}

test "a mistake is refused with its place" {
  expect refusal(`{"samples": [{"stack": ["12"]}]}`)
    == "samples[0].stack[0]: must be 0x and a hex number of up to 64 bits"
  expect refusal(`{"samples": [{"stack": [], "count": 0}]}`)
    == "samples[0].count: must be at least 1"
  expect refusal(`{"samples": [{"stack": [], "cuont": 2}]}`).starts_with("samples[0].cuont: ")
  expect refusal(`{}`) == "samples: is needed"
}

test "a total that's too large is refused" {
  expect refusal(`{"samples": [{"stack": [], "count": 9223372036854775807}]}`) == "accepted"
  expect refusal(`{"samples": [{"stack": [], "count": 9223372036854775807}, {"stack": []}]}`)
    == "the sample counts add up to more than 9223372036854775807"
}
