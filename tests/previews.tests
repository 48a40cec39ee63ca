import captions { Entry, JoinTable, Role, length, preview }
import random
import unicode
import ../bench/feed
import ./checks { expect_plain_preview }
import ./generators { Mix, make_sample }
import ./plain_preview
import ./samples {
  char_with, chars_having, every_emoji, family, other_spaces, sample_addresses, sample_tags,
  sample_words,
}

fn shown(caption: Str, limit: Size) -> Text { preview(caption, limit) }

// What fits, and the smallest limits.
test shown {
  "", 0                 => ""
  "Sunset ", 7          => "Sunset "
  "{family}{family}", 2 => "{family}{family}"
  "Sunset", 1 << 56     => "Sunset"
  "Sunset", 5           => "Suns…"
  "Sunset", 1           => "…"
  "Sunset", 0           => ""
  "       x", 5         => "…"
}

fn at_word(caption: Str, limit: Size) -> Text { preview(caption, limit) }

test at_word {
  "Golden hour at the lake", 15         => "Golden hour at…"
  "Golden hour at the lake", 14         => "Golden hour…"
  "Golden hour \r\n\r\nat the lake", 16 => "Golden hour…"
  "abcd efghijklm", 9                   => "abcd…"
  "abcd efghijklm", 10                  => "abcd efgh…"
  "We hiked 10\u{a0}km", 13             => "We hiked…"
  "only 10\u{2007}000 left", 10         => "only 10…"
  "only 10\u{202f}000 left", 10         => "only 10…"
  "only 10\u{2009}000 left", 10         => "only 10…"
  "only 10\u{2007}mph left", 10         => "only 10\u{2007}m…"
  "only 10\u{202f}mph left", 10         => "only 10\u{202f}m…"
  "only 10\u{2009}mph left", 10         => "only 10…"
  "We don't know", 8                    => "We don'…"
  "So tasty🍕🍕🍕", 9                   => "So tasty…"
  "So tasty🍕🍕🍕", 10                  => "So tasty🍕…"
  "今日は 湖で「夕日」を見た", 8        => "今日は 湖で…"
  "สวย\u{200b}มากมาก", 7                => "สวย…"
}

fn at_word_alone(caption: Str, limit: Size) -> Text { preview(caption, limit) }

// Keycaps are emoji, and the long vowel mark is a Japanese character.
test at_word_alone {
  "Countdown 3️⃣2️⃣1️⃣!", 13 => "Countdown 3️⃣2️⃣…"
  "Summer top5️⃣!", 11     => "Summer top…"
  "コーヒー。おいしい", 5 => "コーヒー…"
}

fn at_gap(caption: Str, limit: Size) -> Text { preview(caption, limit) }

// A web page's editor writes the first of two spaces, or one at the end of a line, as no-break.
test at_gap {
  "Wonderful\u{a0} afternoon", 15     => "Wonderful…"
  "Wonderful\u{a0}\nafternoon", 15    => "Wonderful…"
  "Golden hour\u{a0} at the lake", 12 => "Golden hour…"
  "Golden hour\u{a0}\u{a0}", 12       => "Golden hour"
}

fn past_invisible(caption: Str, limit: Size) -> Text { preview(caption, limit) }

// A space is still left before the ellipsis if all that's between them is invisible.
test past_invisible {
  "Golden hour \u{fe0f} at the lake", 14   => "Golden hour…"
  "Golden hour\n\u{2063}\nat the lake", 15 => "Golden hour…"
  "Hi \u{200f}#sunsetlovers", 10           => "Hi…"
  "Hi \u{2068}@ann.lee\u{2069}", 9         => "Hi…"
}

fn at_braille_blank(caption: Str, limit: Size) -> Text { preview(caption, limit) }

// Creators put one on an empty line, so that the service keeps the line.
test at_braille_blank {
  "Golden hour\n\u{2800}\nWonderful light", 18 => "Golden hour…"
  "Golden\u{2800}hour\u{2800}today", 15        => "Golden\u{2800}hour…"
  "\u{2800}".repeat(5) + "x", 3                => "…"
}

test "a Braille blank counts as one character" {
  expect length("Golden hour\n\u{2800}\nWonderful light") == 29
}

fn whole_characters(caption: Str, limit: Size) -> Text { preview(caption, limit) }

test whole_characters {
  "{family}{family}{family}", 2 => "{family}…"
  "🇯🇵🇫🇷🇧🇷🇰🇪", 3                 => "🇯🇵🇫🇷…"
  "cafe\u{301}s!", 5            => "cafe\u{301}…"
  "ab\u{600}\tcd", 4            => "ab…"
}

// With ordinary letters in the word's place, each cut would go back to the space.
fn expect_word_alone(word: Str) {
  caption = "Golden ab{word}{word},ok"
  expect preview(caption, 10) == "Golden ab…"
  expect preview(caption, 11) == "Golden ab{word}…"
  expect preview(caption, 13) == "Golden ab{word}{word}…"
}

test "every emoji counts as a word" {
  for emoji in every_emoji() { expect_word_alone(emoji) }
}

test "every letter that Chinese or Japanese is written with counts as a word" {
  set_time_limit(120s)
  for char in chars_having("scx={each("Han", "Hiragana", "Katakana")}") {
    if unicode.is_letter(char) and length("a{char}") == 2 { expect_word_alone("{char}") }
  }
}

test "a preview follows the caller's table" {
  joins = JoinTable.new([Entry { first: '①', last: '⑨', role: :flag_letter }])
  expect preview("①②③④⑤⑥⑦", 3, joins) == "①②③④…"
}

test "a table can make a skin tone a character by itself" {
  tones = Entry { first: '\u{1f3fb}', last: '\u{1f3ff}', role: :plain }
  joins = JoinTable.new(captions.standard_entries() + [tones])
  expect captions.cursor_stops("a👍🏽b", joins) == [0, 1, 5, 9, 10]
  expect preview("a👍🏽b", 3, joins) == "a👍…"
  expect preview("a👍🏽b", 3) == "a👍🏽b"
}

test "a table can join the Kannada conjuncts that Unicode splits" {
  word = "ಕನ್ನಡ"
  expect length(word) == 4
  expect preview(word, 3) == "ಕನ್…"

  consonants = Entry { first: '\u{c95}', last: '\u{cb9}', role: :consonant }
  linker = Entry { first: '\u{ccd}', last: '\u{ccd}', role: :linker }
  joins = JoinTable.new(captions.standard_entries() + [consonants, linker])
  expect length(word, joins) == 3
  expect preview(word, 3, joins) == word
  expect preview(word, 2, joins) == "ಕ…"
}

test "a preview matches the plain version, whatever the role of what comes before a space" {
  joins = JoinTable.new([Entry { first: 'é', last: 'é', role: each(Role.all) }])
  caption = "one café{each(" ", "\n", "\n ", " é ", " \u{301}")}and more"
  for limit in 0..20 { expect_plain_preview(caption, limit, joins) }
}

// Checks what would hurt a creator, with Stet's own segmenter as the judge of what people see.
// Returns how many bytes of the caption the preview kept.
fn expect_harmless_preview(caption: Str, limit: Size) -> Int {
  text = preview(caption, limit)
  expect unicode.grapheme_count(text) <= limit
  expect (text == caption) == (unicode.grapheme_count(caption) <= limit)
  if text == caption or limit == 0 { return text.size }

  characters = unicode.graphemes(text).list()
  if caption.strip_prefix(text) is some(rest) and plain_preview.is_blank(rest) {
    expect characters == unicode.graphemes(caption).list()[..characters.size]
    return text.size
  }

  kept = characters[..characters.size - 1]
  expect characters.last() == "…"
  expect kept == unicode.graphemes(caption).list()[..kept.size]
  expect not plain_preview.is_blank(caption[text.size - "…".size..])

  visible = text.char_list().filter(char => not unicode.is_default_ignorable(char))
  expect not (visible.get(visible.size - 2) is some(last)
    and (last.is_space() or last == '\u{2800}'))
  text.size - "…".size
}

test "no preview is too long, or splits a character, a tag or an address" (seed: u64) {
  var rng = random.new(seed)
  wholes = sample_tags + sample_addresses
  mix = Mix { most_pieces: 50, wholes, share_of_wholes: 0.3, others: sample_words }
  sample = make_sample(edit rng, mix)
  for limit in 0..=length(sample.caption) + 1 {
    expect not sample.is_split_at(expect_harmless_preview(sample.caption, limit))
  }
}

test "a preview of any text is harmless" (caption: Text, limit: u8) {
  _ = expect_harmless_preview(caption, limit % 16)
}

test "previews match the plain version" (seed: u64) {
  var rng = random.new(seed), caption = ""
  pieces = rng.sample(sample_words + sample_tags + sample_addresses, 8)
  for _ in 0..rng.below(20) {
    caption.add(pieces[rng.below(pieces.size)])
    if rng.chance(0.2) {
      caption.push_char(char_with(Role.all[rng.below(Role.all.size)], rng.below(100)))
    }
  }

  // The second table takes emoji apart, and makes the no-break space a mark.
  custom = JoinTable.new([Entry { first: '\u{a0}', last: '\u{a0}', role: :mark }])
  for limit in 0..=length(caption) + 1 {
    expect_plain_preview(caption, limit)
    expect_plain_preview(caption, limit, custom)
  }
}

test "previews of a made-up feed match the plain version" (seed: u64) {
  for caption in feed.make(3, seed) {
    for limit in [40, 125] { expect_plain_preview(caption, limit) }
  }
}

// Most of these end at a space, beside everything that could keep that from being the best cut.
test "previews of words and spaces match the plain version" (seed: u64) {
  var rng = random.new(seed), caption = ""
  oddities = rng.sample(
    sample_words + ["\n", "\u{2063}", "\t", "\r", "\u{301}", "\u{3000}", "＃", "©", "é"],
    3,
  )
  for _ in 0..rng.below(12) {
    caption.add(["a", "я", "한"][rng.below(3)].repeat(rng.below(rng.between(1, 30))))
    for _ in 0..rng.between(1, 3) {
      caption.add(if rng.chance(0.6) { " " } else { oddities[rng.below(3)] })
    }
  }

  for limit in rng.sample(List.filled_by(length(caption) + 1, i => i), 20) {
    expect_plain_preview(caption, limit)
  }
}

test "previews match the plain version beside every kind of space" {
  for code in u32(0)..=0x3000 {
    space = Char.of(code) else continue
    if not space.is_space() and not other_spaces.contains("{space}") { continue }

    for caption in [
      "only 10{space}000 left",
      "only 10{space}mph left",
      "only 10{space} left",
      "only {space}#10{space}left",
    ] {
      for limit in 0..16 { expect_plain_preview(caption, limit) }
    }
  }
}

test "any gap that has an ordinary space ends the word before it" (seed: u64) {
  var rng = random.new(seed), gap = ""
  spaces = chars_having("White_Space") + other_spaces.char_list()
  for _ in 0..rng.between(1, 4) {
    gap.push_char(if rng.chance(0.5) { '\u{a0}' } else { spaces[rng.below(spaces.size)] })
    if rng.chance(0.2) { gap.add(["\u{200e}", "\u{fe0f}"][rng.below(2)]) }
  }

  caption = "Golden hour{gap}{[" ", "\n", " \u{a0}"][rng.below(3)]}ago"
  for limit in 12..length(caption) { expect preview(caption, limit) == "Golden hour…" }
}

test "a Braille blank does what a space would, wherever it is" (seed: u64) {
  var rng = random.new(seed), caption = ""
  pieces = rng.sample(sample_words + sample_tags + sample_addresses, 8)
  for _ in 0..rng.below(20) {
    caption.add(pieces[rng.below(pieces.size)])
    if rng.chance(0.4) { caption.add("\u{2800}") }
  }

  spaced = caption.replace("\u{2800}", " ")
  for limit in 0..=length(caption) + 1 {
    expect preview(caption, limit).replace("\u{2800}", " ") == preview(spaced, limit)
  }
}

test "the ellipsis never stands on a line that looks empty" {
  blanks = chars_having("White_Space") + other_spaces.char_list() + ['\u{2063}', '\u{3164}']
  for first in blanks {
    for second in blanks {
      caption = "Golden hour\n{first}{second}\n#sunset"
      for limit in 12..length(caption) { expect preview(caption, limit) == "Golden hour…" }
    }
  }
}

test "nothing invisible hides a space from the ellipsis" {
  for hidden in chars_having("Default_Ignorable_Code_Point") {
    caption = "Golden hour {hidden} {hidden}{hidden}\n#sunset"
    for limit in 12..length(caption) { expect preview(caption, limit) == "Golden hour…" }
  }
}

test "a preview can end in any block" {
  caption = "{family}{family} e\u{301}".repeat(400)
  for limit in [
    1, 70, 72, 73, 74, 75, 76, 77, 78, 79, 80, 1170, 1171, 1172, 1173, 1174, 1599, 1600,
  ] {
    _ = expect_harmless_preview(caption, limit)
    expect length(preview(caption, limit)) >= limit - 1
  }
}

// The bitmap on the stack has room for 1 KB, and a longer scan starts again with a list.
test "a caption that ends at the edge of the bitmap is only shown whole if it fits" {
  edge = each(64, 1024, 16 * 1024, 256 * 1024)
  for first in ["a", "é", family] {
    for size in edge - 1..=edge + 2 {
      rest = size - first.size
      caption = first + "a".repeat(rest)
      expect preview(caption, rest + 1) == caption
      expect preview(caption, rest) == first + "a".repeat(rest - 2) + "…"
    }
  }
}

test "nothing limits a preview's bytes" {
  letter = "e" + "\u{301}".repeat(500_000)
  caption = letter + " wonderful".repeat(30)
  expect length(caption) == 301
  expect preview(caption, 125) == letter + " wonderful".repeat(12) + "…"
  expect preview(caption, 125).size == 1_000_124
}

// Work that grew with the square of the caption's size would take hours on these.
test "a huge caption is shortened in one pass" {
  n = 200_000
  expect preview("a".repeat(n), n - 1) == "a".repeat(n - 2) + "…"
  expect preview("猫".repeat(n), n - 1) == "猫".repeat(n - 2) + "…"
  expect preview("a #" + "猫".repeat(n), n) == "a…"
  expect preview("a" + " ".repeat(n) + "b", n) == "a…"
  expect preview("a " + "\u{2063}".repeat(n) + "b", n) == "a…"
  expect preview("a" + "\u{a0}\u{2063}".repeat(n) + "b", n) == "a…"
  expect preview("\u{600}#a".repeat(n), n) == "\u{600}#a".repeat(n / 2 - 1) + "…"
  expect preview("e" + "\u{301}".repeat(n) + "xy", 2) == "e" + "\u{301}".repeat(n) + "…"
}

// Each 猫 ends a word, but as a prefix it can't come before the ellipsis.
test "a huge caption is shortened in one pass, when a table spoils every end of a word" {
  joins = JoinTable.new([
    Entry { first: '猫', last: '猫', role: :prefix },
    Entry { first: 'é', last: 'é', role: :control },
  ])

  n = 200_000
  expect preview("猫é-".repeat(n), 3 * n - 1, joins) == "猫é-".repeat(n - 1) + "…"
}

test "a huge caption is shortened in one pass, whatever roles a table gives its letters" {
  joins = JoinTable.new([
    Entry { first: '猫', last: '猫', role: each(Role.all) },
    Entry { first: 'é', last: 'é', role: each(Role.all) },
  ])

  caption = "猫é-".repeat(50_000)
  limit = length(caption, joins) - 1
  expect limit - 2 <= length(preview(caption, limit, joins), joins) <= limit
}
