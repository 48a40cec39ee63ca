// A byte for every code point. The bytes are kept in rows of 128, which is the room that Unicode
// gives most scripts, and is small enough for a vector shuffle.

pub const code_count = 0x110000
pub const row_size = 128
const row_count = code_count / row_size

pub type Code = Int where 0 <= it < code_count
pub type Row = [u8; row_size]

// `places` says where each row is in `rows`. Rows that are alike share a place, and place 0 is the
// blank row's.
pub type CodeMap { places: List<u16>, rows: List<Row> } where places.size == row_count
  claim every place in @places { place < @rows.size }
  claim 0 < @rows.size <= row_count + 1 and @rows[0] == [0; row_size]

// Gives the code points from `first` to `last`, inclusive, a value.
pub data Span { first: Code, last: Code, value: u8 }

// Returns what `merge` makes of the values of the spans that cover a code point.
pub spec fn merged(spans: [Span], code: Int, merge: fn(u8, u8) -> u8) -> u8 {
  span = spans.last() else return 0
  so_far = merged(spans[..spans.size - 1], code, merge)
  if span.first <= code <= span.last { merge(so_far, span.value) } else { so_far }
}

// Builds a map whose bytes start at 0. Each span in turn changes its bytes to `merge(old, value)`.
pub fn CodeMap.new(spans: [Span], merge: fn(u8, u8) -> u8) -> CodeMap {
  claim every code in 0..code_count { result.get(code) == merged(spans, code, merge) }

  var map = CodeMap { places: List.filled(row_count, u16(0)), rows: [[0; row_size]] }
  for done, span in spans {
    // The map is the merge of the spans so far.
    invariant every code in 0..code_count { map.get(code) == merged(spans[..done], code, merge) }

    map.apply(span, merge)
  }

  map.share_rows()
  map
}

// While a map is built, only the blank row is shared.
spec fn CodeMap.is_unshared(self) -> Bool {
  @rows.size == 1 + @places.count(place => place != 0) and every i, a in @places {
    every j, b in @places { a == 0 or a != b or i == j }
  }
}

fn CodeMap.apply(edit self, span: Span, merge: fn(u8, u8) -> u8) {
  proved require @is_unshared()

  claim @is_unshared()
  claim every code in 0..code_count {
    was = (old self).get(code)
    @get(code) == if span.first <= code <= span.last { merge(was, span.value) } else { was }
  }

  for number in span.first / row_size..span.last / row_size + 1 {
    invariant every code in 0..code_count {
      was = (old self).get(code)
      @get(code)
        == if span.first <= code <= span.last and code / row_size < number {
          merge(was, span.value)
        } else {
          was
        }
    }

    @apply_in_row(number, span, merge)
  }
}

fn CodeMap.apply_in_row(edit self, number: Size, span: Span, merge: fn(u8, u8) -> u8) {
  require number < row_count
  proved require @is_unshared()

  claim @is_unshared()
  claim every code in 0..code_count {
    was = (old self).get(code)
    @get(code)
      == if span.first <= code <= span.last and code / row_size == number {
        merge(was, span.value)
      } else {
        was
      }
  }

  start = number * row_size
  var row: Row = @row(number)
  for column in max(span.first - start, 0)..min(span.last - start + 1, row_size) {
    row[column] = merge(row[column], span.value)
  }

  if @places[number] == 0 {
    @places[number] = u16(@rows.size)
    @rows.push(row)
  } else {
    @rows[@places[number]] = row
  }
}

fn CodeMap.share_rows(edit self) {
  claim every code in 0..code_count { @get(code) == (old self).get(code) }

  var kept = Map<Row, u16>(), moved = List<u16>()
  for done, row in @rows {
    invariant moved.size == done and kept.size <= done
    invariant done == 0 or (kept.size > 0 and kept.entry_list()[0].key == @rows[0])
    invariant every place, entry in kept.entry_list() { entry.value == place }
    invariant every i, place in moved {
      place < kept.size and kept.entry_list()[place].key == @rows[i]
    }

    next = u16(kept.size)
    moved.push(kept.get_or_insert(row, next))
  }

  self = CodeMap { places: @places.map(place => moved[place]), rows: kept.keys() }
}

// Returns the first character, from code point `from` on, whose byte isn't 0.
pub fn CodeMap.next_nonzero(self, from: Size) -> Char? {
  claim if result is some(char) { Int(char) >= from and @get(Int(char)) != 0 }
  claim every char: Char {
    if Int(char) >= from and @get(Int(char)) != 0 { result is some(first) and first <= char }
  }

  var code = from
  while code < code_count {
    if @places[code / row_size] == 0 {
      code = (code / row_size + 1) * row_size
    } else if @get(code) != 0 and Char.of(u32(code)) is some(char) {
      // The surrogates in the middle of a span aren't characters.
      return char
    } else {
      code += 1
    }
  }

  none
}

pub inline fn CodeMap.get(self, code: Size) -> u8 {
  require code < code_count

  claim never panics

  @row(code / row_size)[code % row_size]
}

// Returns the bytes of the code points from `number * row_size` on.
pub inline fn CodeMap.row(self, number: Size) -> read Row {
  require number < row_count

  @rows[@places[number]]
}
