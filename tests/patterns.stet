// Checks that no short pattern, repeated, makes a call slow under any kind of table. test/time.sh
// builds and runs this.
//
// Each call is compared with a preview that walks back over a word of the same size, so the speed
// of the machine doesn't matter. At this size, work that grows with the square takes hundreds of
// times as long as that.

import captions { Entry, JoinTable, Role }

const caption_size = 16_000
const allowed_ratio = 30

// One of each thing that the search for a cut reads along or steps over.
const pieces: List<Text> = [
  "猫",
  "é",
  "t.co",
  "1",
  "-",
  ",",
  "。",
  "#",
  "@",
  " ",
  "\u{a0}",
  "\u{3164}",
  "\u{20e3}",
]

// Returns every row of up to `most` pieces.
fn patterns(most: Size) -> List<Text> {
  var all = List<Text>(), rows: List<Text> = [""]
  for _ in 0..most {
    rows = rows.flat_map(row => pieces.map(piece => row + piece))
    all.extend(rows)
  }

  all
}

fn table_with(chars: [Char], role: Role) -> JoinTable {
  JoinTable.new(chars.map(char => Entry { first: char, last: char, role }))
}

// The limit is just too small, so the search for a cut has the whole caption to go back over.
fn time_to_shorten(caption: Str, joins: JoinTable) -> Duration {
  limit = max(captions.length(caption, joins) - 1, 1)
  start = Clock.monotonic()
  shown = captions.preview(caption, limit, joins)
  folded = captions.fold(caption, limit, 1, "…", joins)
  elapsed = Clock.monotonic() - start
  if shown != folded.text { panic("a preview and a fold of one line differ") }
  elapsed
}

// A busy machine can delay any one try, so a caption is only slow if it is on all of them.
fn is_slow(caption: Str, joins: JoinTable, allowed: Duration) -> Bool {
  for _ in 0..10 {
    if time_to_shorten(caption, joins) <= allowed { return false }
  }

  true
}

// Logs the first pattern that's slow, if there is one.
fn has_slow_pattern(rows: [Text], joins: JoinTable, name: Str) -> Bool {
  word = "a".repeat(caption_size)
  times = List.filled_by(5, _ => time_to_shorten(word, captions.standard_joins))
  allowed = (times.min() else never) * allowed_ratio
  for pattern in rows {
    // Without a visible end, leaving out the blanks could be enough.
    caption = pattern.repeat(caption_size / pattern.size) + "!"
    if is_slow(caption, joins, allowed) {
      Log.line("repeating {pattern} is slow with {name}")
      return true
    }
  }

  false
}

fn main() -> u8 {
  rows = patterns(3)
  var is_wrong = has_slow_pattern(rows, captions.standard_joins, "the standard table")
  for role in Role.all {
    for char in pieces.join("").char_list().filter(char => Int(char) >= 0x80) {
      affected = rows.filter(row => row.contains("{char}"))
      if has_slow_pattern(affected, table_with([char], role), "{char} as :{role.name}") {
        is_wrong = true
      }
    }
  }

  u8(Int(is_wrong))
}
