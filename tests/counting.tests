import captions { Entry, JoinTable, Role, cursor_stops, length, standard_joins }
import random
import unicode
import ../bench/feed
import ./generators { make_table }
import ./plain_stops
import ./samples { char_with, chars_with, family, keycap, scotland }

fn seen(caption: Str) -> Int { length(caption) }

test seen {
  ""                           => 0
  "Sunset"                     => 6
  "café"                       => 4
  "cafe\u{301}"                => 4
  "\u{301}\u{302}"             => 1
  "a\r\nb\n\r"                 => 5
  family                       => 1
  "{family}{family}"           => 2
  "👍🏽👍"                       => 2
  "a\u{200d}👩"                => 2
  "🇯🇵🇫🇷"                       => 2
  "🇯🇵🇫"                        => 2
  scotland                     => 1
  keycap                       => 1
  "\u{1112}\u{1161}\u{11ab}글" => 2
  "नमस्ते"                       => 3
  "น้ำ"                         => 1
}

expect cursor_stops("") == [0]
expect cursor_stops("e\u{301}{family}!") == [0, 3, 28, 29]

test "a caller's table decides what joins" {
  joins = JoinTable.new([Entry { first: '①', last: '⑨', role: :flag_letter }])
  expect length("①②③④⑤", joins) == 3
  expect length("e\u{301}", joins) == 2

  kept_apart = Entry { first: '\u{1f3fb}', last: '\u{1f3ff}', role: :plain }
  expect length("👍🏽e\u{301}", JoinTable.new(captions.standard_entries() + [kept_apart])) == 3
}

test "the samples have the roles that they stand for" {
  role = each(Role.all)
  expect chars_with(role).char_list().all(char => standard_joins.role(char) == role)
}

fn expect_plain_answers(caption: Str, joins: JoinTable = standard_joins) {
  expected = plain_stops.cursor_stops(caption, joins)
  expect cursor_stops(caption, joins) == expected
  expect length(caption, joins) == expected.size - 1
}

// Stet's own segmenter has its own tables and rules, so it checks ours.
fn expect_unicode_answers(caption: Str) {
  var expected: List<Size> = [0]
  for grapheme in unicode.graphemes(caption) {
    expected.push(expected[expected.size - 1] + grapheme.size)
  }

  expect cursor_stops(caption) == expected
}

test "every run of four roles is split as the plain version and Unicode split it" {
  set_time_limit(120s)
  chars = Role.all.map(role => char_with(role))
  for a in chars {
    for b in chars {
      for c in chars {
        caption = chars.map(d => "{a}{b}{c}{d}").join("\t")
        expect_plain_answers(caption)
        expect_unicode_answers(caption)
      }
    }
  }
}

// A caption is drawn from only a few roles, so that long chains of them come up.
test "long captions are split as the plain version and Unicode split them" (seed: u64) {
  var rng = random.new(seed), caption = ""
  roles = rng.sample(Role.all, rng.between(1, 6))
  for _ in 0..rng.below(200) {
    caption.push_char(char_with(roles[rng.below(roles.size)], rng.below(100)))
    if rng.chance(0.03) {
      caption.add("{char_with(:plain, rng.below(100))}".repeat(rng.below(80)))
    }
  }

  expect_plain_answers(caption)
  expect_unicode_answers(caption)
}

test "a made-up feed is split as the plain version splits it" (seed: u64) {
  for caption in feed.make(10, seed) { expect_plain_answers(caption) }
}

test "any text is split as the plain version splits it" (caption: Text) {
  expect_plain_answers(caption)
}

// Between them, these settings tell apart any two roles that behave differently.
test "every code point joins as Unicode says" {
  set_time_limit(120s)
  for code in 0..0x110000 {
    c = Char.of(u32(code)) else continue
    expect_unicode_answers(
      "a{c}{c}{c}a{c}\u{301}👩{c}\u{200d}👩\u{200d}{c}क{c}क्{c}क\u{1100}{c}\u{1161}{c}\u{11a8}"
    )
  }
}

// The test above has jamo, so the machine reads it. In these settings the masks get their turn.
test "every code point of up to three bytes joins as Unicode says, with only one script near it" {
  set_time_limit(120s)
  for code in 0..0x10000 {
    c = Char.of(u32(code)) else continue
    for caption in ["a{c}{c}a", "क{c}\u{094d}क", "क्{c}क", "{c}\u{094d}क", "👩{c}\u{200d}{c}"] {
      expect_unicode_answers(caption)
    }
  }
}

test "a join is found wherever the edge of a block falls in it" {
  set_time_limit(120s)
  chars = Role.all.flat_map(role => chars_with(role).char_list())
  pairs = chars.flat_map(a => chars.map(b => "{a}{b}"))
  for piece in pairs + [family, scotland, "🇯🇵🇫🇷🇯", "क्\u{200d}षि"] {
    for offset in max(64 - piece.size - 3, 0)..=65 {
      expect_plain_answers("x".repeat(offset) + piece)
      expect_plain_answers("x".repeat(offset) + piece + "y".repeat(70))
    }
  }
}

// The masks tell ASCII's controls by their bytes, in one way inside a block and another at its
// edge.
test "a mark joins each ASCII character but the controls, wherever the edge of a block falls" {
  mark = each("\u{301}", "\u{093f}", "\u{200d}", "🏽")
  for code in u8(0)..128 {
    is_control = code < 0x20 or code == 0x7f
    for offset in [0, 1, 61, 62, 63, 64, 127] {
      caption = "{"x".repeat(offset)}{Char(code)}{mark}"
      expect length(caption) == offset + 1 + Int(is_control)
      expect_plain_answers(caption + "y".repeat(70))
    }
  }
}

test "what came before a skipped stretch doesn't affect what comes after it" {
  (before, after) =
    each(("👩\u{200d}", "👩"), ("🇯", "🇵"), ("क्", "क"), ("\r", "\n"), ("\t", "\u{301}"))
  filler = each("x", "é", "猫")
  for offset in 55..66 {
    for gap in 0..140 {
      expect_plain_answers("x".repeat(offset) + before + filler.repeat(gap) + after)
    }
  }
}

test "a run of emoji is split as the plain version splits it, wherever it starts" (seed: u64) {
  var rng = random.new(seed), run = ""
  pieces = [
    "👩",
    "❤",
    "©",
    "\u{200d}",
    "\u{200d}👧",
    "\u{fe0f}",
    "🏽",
    "🇯",
    "🇵🇫",
    family,
    "\n",
    "é",
  ]
  chosen = rng.sample(pieces, rng.between(1, 5))
  for _ in 0..rng.below(40) { run.add(chosen[rng.below(chosen.size)]) }
  for offset in 0..64 { expect_plain_answers("x".repeat(offset) + run) }
}

test "a run of Indic text is split as the plain version splits it, wherever it starts" (seed: u64) {
  var rng = random.new(seed), run = ""
  hindi = ["क", "क्", "\u{094d}", "ि", "\u{0941}", "अ", "।"]
  others = ["ক", "ক্", "น้ำ", "שׁ", "\u{301}", "\u{200c}", "\u{200d}", "🇯", family, " ", "\n", "’"]
  chosen = rng.sample(hindi, rng.between(1, 5)) + rng.sample(others, rng.below(3))
  for _ in 0..rng.below(60) { run.add(chosen[rng.below(chosen.size)]) }
  for offset in 0..64 { expect_plain_answers("x".repeat(offset) + run) }
}

// These code points share rows of the table, or are among those that the masks know by heart.
test "any roles for everyday code points give the plain version's answers" (seed: u64) {
  var rng = random.new(seed), caption = ""
  everyday = "कखग्ि\u{5d0}\u{5d1}\u{5b8}\u{301}\u{64b}\u{fe0f}\u{200d}\u{200c}’🏽🇯🇵👩👧❤".char_list()
  chars = rng.sample(everyday, rng.between(2, 8))
  changed = rng.sample(chars, rng.between(1, 2))
  nearby = captions.standard_entries()
    .filter(entry => everyday.any(char => entry.first <= char <= entry.last))
  joins = make_table(edit rng, changed, nearby)
  alphabet = chars + chars + ['a', '\n']
  for _ in 0..rng.below(100) { caption.push_char(alphabet[rng.below(alphabet.size)]) }

  expect_plain_answers(caption, joins)
}

test "a character or a run of flags can span many blocks" {
  expect length("e" + "\u{301}".repeat(10_000)) == 1
  expect length("👩" + "\u{200d}👩".repeat(10_000)) == 1
  expect length("x" + "🇯".repeat(10_001)) == 5002
}

test "any table gives the plain version's answers" (seed: u64) {
  var rng = random.new(seed), caption = ""
  codes = List.filled_by(12, _ => rng.between(0x80, [0x7ff, 0xffff, 0x10ffff][rng.below(3)]))
  chars = codes.filter_map(code => Char.of(u32(code))).filter(char => char != '…')
  joins = make_table(edit rng, chars)
  alphabet = chars + ['a', '\r', '\n']
  for _ in 0..rng.below(300) { caption.push_char(alphabet[rng.below(alphabet.size)]) }

  expect_plain_answers(caption, joins)
}
