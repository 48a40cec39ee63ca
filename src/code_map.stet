// A byte for every code point. The bytes are kept in rows of 128, which is the room that Unicode
// gives most scripts, and is small enough for a vector shuffle.

pub const row_size = 128
const row_count = 0x110000 / row_size

pub type Row = [u8; row_size]

// `places` says where each row is in `rows`. Rows that are alike share a place, and place 0 is the
// blank row's.
pub type CodeMap { places: List<u16>, rows: List<Row> }

// Gives the code points from `first` to `last`, inclusive, a value.
pub data Span { first: Int, last: Int, value: u8 }

// Builds a map whose bytes start at 0. Each span in turn changes its bytes to `merge(old, value)`.
pub fn CodeMap.new(spans: [Span], merge: fn(u8, u8) -> u8) -> CodeMap {
  // Only the blank row is shared until the end.
  var map = CodeMap { places: List.filled(row_count, u16(0)), rows: [[0; row_size]] }
  for span in spans {
    for number in span.first / row_size..=span.last / row_size {
      if map.places[number] == 0 {
        map.places[number] = u16(map.rows.size)
        map.rows.push([0; row_size])
      }

      start = number * row_size
      edit row = map.rows[map.places[number]]
      for column in max(span.first - start, 0)..=min(span.last - start, row_size - 1) {
        row[column] = merge(row[column], span.value)
      }
    }
  }

  map.share_rows()
  map
}

fn CodeMap.share_rows(edit self) {
  var kept = Map<Row, u16>()
  moved = @rows.map(row => {
    next = u16(kept.size)
    kept.get_or_insert(row, next)
  })

  for edit place in @places { place = moved[place] }
  @rows = kept.keys()
}

// Gives `visit` each character whose byte isn't 0, and that byte.
pub fn CodeMap.each_nonzero(self, visit: fn(Char, u8)) {
  for number, place in @places {
    if place == 0 { continue }

    for column, value in @rows[place] {
      // The surrogates in the middle of a span aren't characters.
      if value != 0 and Char.of(u32(number * row_size + column)) is some(char) {
        visit(char, value)
      }
    }
  }
}

pub inline fn CodeMap.get(self, code: Size) -> u8 { @row(code / row_size)[code % row_size] }

// Returns the bytes of the code points from `number * row_size` on.
pub inline fn CodeMap.row(self, number: Size) -> read Row { @rows[@places[number]] }
