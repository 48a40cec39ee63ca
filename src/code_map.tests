test "a code point has the merged values of the spans that cover it" (ranges: [(u16, u8, u8)]) {
  spans = ranges.map(((start, size, value)) => {
    Span { first: start % 512, last: start % 512 + Int(size), value }
  })

  map = CodeMap.new(spans, (so_far, value) => so_far ^ value)
  for code in 0..1024 {
    var expected: u8 = 0
    for span in spans.filter(span => span.first <= code <= span.last) { expected ^= span.value }
    expect map.get(code) == expected
  }
}

test "rows that are alike are kept once" {
  map = CodeMap.new([Span { first: 0x80, last: 0x10ffff, value: 7 }], (_, value) => value)
  expect map.rows.size == 2
  expect map.get(0x7f) == 0 and map.get(0x10ffff) == 7
}
