fn entry(first: Char, last: Char, role: Role) -> Entry { Entry { first, last, role } }

test "an empty table knows ASCII, and calls the rest plain" {
  joins = JoinTable.new([])
  expect "a ~\u{301}\u{10ffff}".char_list().all(char => joins.role(char) is :plain)
  expect "\u{0}\t\u{1f}\u{7f}".char_list().all(char => joins.role(char) is :control)
  expect joins.role('\r') is :carriage_return and joins.role('\n') is :line_feed
}

test "a code point has the role of the last entry that covers it" (ranges: [(u8, u8, Role)]) {
  entries = ranges.map(((a, b, role)) => {
    entry(Char(max(min(a, b), 128)), Char(max(max(a, b), 128)), role)
  })

  joins = JoinTable.new(entries)
  for code in 128..400 {
    char = Char.of(u32(code)) else panic("these are all characters")
    covering = entries.last_where(e => e.first <= char <= e.last)
    expect joins.role(char) == (covering?.role else :plain)
  }
}

test "a table can cover every code point that isn't reserved" {
  joins =
    JoinTable.new([entry('\u{80}', '\u{2025}', :mark), entry('\u{2027}', '\u{10ffff}', :mark)])
  expect "\u{80}\u{2025}\u{2027}\u{10ffff}".char_list().all(char => joins.role(char) is :mark)
  expect joins.role('…') is :plain
}

test "a bad entry is refused by its position" {
  good = entry('\u{300}', '\u{36f}', :mark)
  expect JoinTable.new([good, entry('\u{301}', '\u{300}', :mark)]) fails :backwards(1)
  expect JoinTable.new([entry('\u{7f}', '\u{80}', :mark), good]) fails :covers_ascii(0)
  expect JoinTable.new([good, entry('…', '…', :mark)]) fails :covers_ellipsis(1)
  expect "{TableError.backwards(1)}" == "entry 1 ends before it begins"
}

fn refusal_of(entries: [Entry]) -> Text {
  _ = JoinTable.new(entries) catch reason { return "{reason}" }
  "not refused"
}

test "a table is refused for its first bad entry" {
  good = entry('é', 'é', :mark)
  (backwards, from_ascii) = (entry('é', 'a', :mark), entry('a', '猫', :mark))
  expect refusal_of([good, backwards, from_ascii]) == "entry 1 ends before it begins"
  expect refusal_of([good, from_ascii, backwards]) == "entry 1 covers ASCII, whose roles are fixed"
  expect refusal_of([entry('é', '猫', :mark)]) == "entry 0 covers the ellipsis, whose role is fixed"
}
