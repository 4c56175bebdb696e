// Why searching the sorted spans finds what the recording's tables list.
part of symbols

spec fn are_in_order(spans: [Span]) -> Bool {
  every j in 0..spans.size {
    spans[j].start < spans[j].end and every i in 0..j { spans[i].end <= spans[j].start }
  }
}

spec fn find_span(spans: [Span], code: Int) -> Int? {
  spans.find_where(span => span.start <= code < span.end)
}

spec fn span_with(spans: [Span], code: Int) -> Span? {
  at = find_span(spans, code) else return none
  spans[at]
}

spec fn names_in(spans: [Span], code: Int) -> [Text] {
  at = find_span(spans, code) else return []
  [spans[at].name] + names_in(spans[at].inside, code)
}

spec fn stands_for(span: Span, module: Module) -> Bool {
  span.name == module.name
    and span.start == u64(module.start)
    and span.end == u64(module.start) + u64(module.size)
    and every code: i128 {
      names_in(span.inside, code) == names_at(module.functions, code - span.start)
    }
}

spec fn agree_at(spans: [Span], modules: [Module], code: Int) -> Bool {
  module = module_at(modules, code) else return span_with(spans, code) is none
  span_with(spans, code) is some(span) and stands_for(span, module)
}
