import captions { Entry, JoinTable, Role, fold, length }
import random
import unicode
import ../bench/feed
import ./checks { expect_plain_fold, folded }
import ./generators { Mix, make_sample, make_table }
import ./plain_fold { line_count }
import ./plain_preview { is_blank }
import ./samples { family, sample_addresses, sample_tags, sample_words }

test "a caption is folded at its limit on lines" {
  caption = "Sunday.\n.\n.\n.\n#sunset"
  for max_lines in 1..=4 {
    expect folded(caption, 125, max_lines) == ("Sunday… more", 6, true)
  }

  expect folded(caption, 125, 2, "") == ("Sunday.\n.", 9, true)
  expect folded(caption, 125, 5) == (caption, 21, false)
  expect folded(caption, 1 << 56, 1 << 56) == (caption, 21, false)
}

test "empty lines count, and CR LF is one line break" {
  caption = "Banana bread 🍌\r\n\r\n3 bananas\r\n2 eggs"
  expect folded(caption, 125, 2) == ("Banana bread 🍌… more", 17, true)
  expect folded(caption, 125, 3) == ("Banana bread 🍌\r\n\r\n3 bananas… more", 30, true)
  expect folded(caption, 125, 4) == (caption, 38, false)

  separated = caption.replace("\r\n", "\u{2028}")
  expect folded(separated, 125, 2) == ("Banana bread 🍌… more", 17, true)
  expect folded(separated, 125, 3) == ("Banana bread 🍌\u{2028}\u{2028}3 bananas… more", 32, true)
}

test "the ending takes its room from the limit" {
  caption = "Golden hour at the pier #sunset"
  expect folded(caption, 31, 2) == (caption, 31, false)
  expect folded(caption, 30, 2) == ("Golden hour at the pier… more", 23, true)
  expect folded(caption, 28, 2) == ("Golden hour at the… more", 18, true)
  expect folded(caption, 23, 2, "") == ("Golden hour at the pier", 23, true)
  expect folded(caption, 28, 2, " (more)") == ("Golden hour at the (more)", 18, true)
}

test "only a fold limits lines, and only a preview takes a limit of 0 with an ellipsis" {
  expect captions.preview("a\nb\nc\nd", 6) == "a\nb\nc…"
  expect folded("a\nb\nc\nd", 6, 2, "…") == ("a\nb…", 3, true)
  expect captions.preview("Hi", 0) == ""
  expect fold("Hi", 0, 2, "…") fails :ending_too_long
}

test "the ending stands alone if nothing can be kept" {
  expect folded("\n\nHello", 125, 2) == ("… more", 0, true)
  expect folded("...\nHello", 125, 1) == ("… more", 0, true)
  expect folded("Golden hour", 6, 2) == ("… more", 0, true)
  expect folded("Golden hour", 0, 2, "") == ("", 0, true)
}

test "the ending can be in any language" {
  expect folded("家族{family}で海へ行きました", 9, 2, "…続きを読む")
    == ("家族{family}…続きを読む", 31, true)
}

test "the ending's length is counted with the caller's table" {
  joins = JoinTable.new([Entry { first: 'é', last: 'é', role: :mark }])
  expect fold("abcdef", 3, 1, "…éé").text == "…éé"
  expect fold("abcdef", 3, 1, "…éé", joins).text == "ab…éé"
  expect fold("abcdef", 2, 1, "…👍🏽").text == "…👍🏽"
  expect fold("abcdef", 2, 1, "…👍🏽", joins) fails :ending_too_long
}

test "a line break is one whatever the table says" {
  line_break = each('\u{85}', '\u{2028}', '\u{2029}')
  role = each(Role.all)
  joins = JoinTable.new([Entry { first: line_break, last: line_break, role }])
  caption = "abc{line_break}def"

  // If it joins the c, that's no whole character before it.
  is_joined = length("c{line_break}", joins) == 1
  expect fold(caption, 125, 1, "…", joins).text == if is_joined { "ab…" } else { "abc…" }
  expect fold(caption, 125, 2, "…", joins).text == caption
  expect fold(caption, 125, 2, "…{line_break}", joins) fails :ending_has_line_break
}

test "a fold is refused for the first reason that applies, whatever the caption is" {
  caption = each("Hi", "", "Golden hour\nat the pier\n#sunset")
  expect fold(caption, 125, 0, "… more") fails :no_lines
  expect fold(caption, 125, 2, "more") fails :ending_begins_wrongly
  expect fold(caption, 125, 2, "…\nmore") fails :ending_has_line_break
  expect fold(caption, 5, 2, "… more") fails :ending_too_long

  expect fold(caption, 0, 0, "\nmore") fails :no_lines
  expect fold(caption, 0, 2, "\nmore") fails :ending_begins_wrongly
  expect fold(caption, 0, 2, " more\r") fails :ending_has_line_break
  for ending in ["...", "\u{a0}more", "\u{2025}", "\u{301}…"] {
    expect fold(caption, 125, 2, ending) fails :ending_begins_wrongly
  }
}

fn reason_as_text(limit: Size, max_lines: Size, ending: Str) -> Text {
  _ = fold("Hi", limit, max_lines, ending) catch reason { return "{reason}" }
  "not refused"
}

test reason_as_text {
  125, 0, "… more"  => "the limit on lines is 0"
  125, 2, "more"    => "the ending begins with neither an ellipsis nor a space"
  125, 2, "…\nmore" => "the ending holds a line break"
  5, 2, "… more"    => "the ending is longer than the limit"
}

test "an ending can be as long as the limit" { expect folded("Hi", 6, 2) == ("Hi", 2, false) }

const endings = ["… more", "…", "", " (more)", " \u{301}", "…続きを読む", "…\u{3164}\u{2800}"]

const blanks: List<Text> = [
  "\n",
  "\r",
  "\r\n",
  "\u{b}",
  "\u{c}",
  "\u{85}",
  "\u{2028}",
  "\u{2029}",
  " ",
  "\t",
  "\u{a0}",
  "\u{2800}",
  "\u{200b}",
  "\u{200d}",
  "\u{200e}",
  "\u{fe0f}",
  "\u{3164}",
  "\u{e0067}",
]

const mix = Mix {
  most_pieces: 7,
  wholes: sample_tags + sample_addresses,
  share_of_wholes: 0.3,
  others: sample_words,
  blanks,
}

// Stet's own segmenter is the judge of what people see.
test "no fold is too long, splits anything, or is wrong about what it hides" (seed: u64) {
  var rng = random.new(seed)
  sample = make_sample(edit rng, mix)
  caption = sample.caption
  ending = endings[rng.below(endings.size)]
  characters = unicode.graphemes(caption).list()
  for max_lines in 1..=line_count(caption) {
    for limit in length(ending)..=length(ending) + characters.size {
      (text, kept, has_more) = folded(caption, limit, max_lines, ending)
      expect unicode.grapheme_count(text) <= limit and line_count(text) <= max_lines
      expect text == caption[..kept] + if has_more { ending } else { "" }
      expect has_more == not is_blank(caption[kept..])
      expect not sample.is_split_at(kept)

      shown = unicode.graphemes(caption[..kept]).list()
      expect shown == characters[..shown.size]
    }
  }
}

// The second table gives any roles to line breaks, spaces and invisible code points.
test "folds match the plain version" (seed: u64) {
  var rng = random.new(seed)
  caption = make_sample(edit rng, mix).caption
  ending = endings[rng.below(endings.size)]
  custom = make_table(edit rng, "\u{85}\u{2028}\u{2800}\u{200d}\u{fe0f}\u{3164}".char_list())
  for spare in 0..=caption.char_count() {
    max_lines = 1 + rng.below(line_count(caption))
    expect_plain_fold(caption, length(ending) + spare, max_lines, ending)
    expect_plain_fold(caption, length(ending, custom) + spare, max_lines, ending, custom)
  }
}

test "every short caption's fold matches the plain version" {
  pieces = ["a", "#", " ", "\r", "\n", "\u{3164}", "\u{fe0f}"]
  start = each(pieces) + each(pieces)
  for third in pieces {
    for fourth in pieces {
      for limit in 1..=4 {
        for max_lines in [1, 2] {
          expect_plain_fold("{start}{third}{fourth}", limit, max_lines, "…")
        }
      }
    }
  }
}

test "folds of a made-up feed match the plain version" (seed: u64) {
  for caption in feed.make(3, seed) {
    for max_lines in [1, 3] { expect_plain_fold(caption, 125, max_lines, "… more") }
  }
}

// The bitmap on the stack has room for 1 KB, and a longer scan starts again with a list.
test "a caption can be folded at the edge of the bitmap" {
  edge = each(64, 1024, 2048)
  for size in edge - 2..=edge + 2 {
    text = "a".repeat(size)
    expect folded(text, size, 1) == (text, size, false)
    expect folded(text, size - 1, 1, "") == (text[1..], size - 1, true)
    for limit in [size, size + 1, 1 << 56] {
      expect folded("{text}\r\n", limit, 1) == (text, size, false)
      expect folded("{text}\u{2028}b", limit, 1, "") == (text, size, true)
    }
  }
}

test "a long first line is folded at its end, or at the limit" {
  n = each(16_384, 16_385, 262_144, 262_145)
  line = "a".repeat(n)
  expect folded("{line}\nb", 300_000, 1) == ("{line}… more", n, true)
  expect folded("{line}\nb", n, 1) == ("{line[6..]}… more", n - 6, true)
  expect folded("{line}\n ", n, 1) == (line, n, false)
}

// Work that grew with the square of the size would take hours on these.
test "a huge caption or ending is folded in one pass" {
  n = 200_000
  expect folded("a" + "\n".repeat(n) + "b", 2 * n, n) == ("a… more", 1, true)
  expect folded("a\n".repeat(n) + "b", 4 * n, n).1 == 2 * n - 1

  ending = " ".repeat(n)
  expect folded("a\nb", n + 1, 1, ending) == ("a{ending}", 1, true)
  expect fold("a\nb", n + 1, 1, "{ending}\n") fails :ending_has_line_break
}
