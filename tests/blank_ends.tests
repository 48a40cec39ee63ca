import captions { Entry, JoinTable, fold, length, preview, standard_joins }
import random
import ./checks { folded }
import ./generators { make_table }
import ./plain_preview { is_blank }
import ./samples { scotland }

fn shown(caption: Str, limit: Size) -> Text { preview(caption, limit) }

test shown {
  "Good night\n", 9       => "Good…"
  "Good night\n", 10      => "Good night"
  "Good night\n", 11      => "Good night\n"
  "Good night.\n\n", 11   => "Good night."
  "Good night.\n\n", 12   => "Good night."
  "Good night.\n\n", 13   => "Good night.\n\n"
  "Good night\n\nx", 12   => "Good night…"
  "\u{2800}".repeat(5), 3 => ""
  "\u{2800}".repeat(5), 0 => ""
}

fn after_whole(caption: Str, limit: Size) -> Text { preview(caption, limit) }

// A blank end starts inside neither a tag nor a character. The Hangul filler is a letter that shows
// nothing.
test after_whole {
  "Hi #ab\u{3164}\n", 7 => "Hi #ab\u{3164}"
  "Hi #ab\u{3164}\n", 6 => "Hi…"
  "Hi ab\u{3164}\n", 6  => "Hi ab"
  "Hi ❤\u{fe0f} \n", 4  => "Hi ❤\u{fe0f}"
  "Hi\u{600} \n", 3     => "Hi\u{600} "
}

test "a blank end is dropped if that's enough, and isn't hidden" {
  caption = "Good night\n\u{2800}\n\n"
  expect folded(caption, 125, 1) == ("Good night", 10, false)
  expect folded(caption, 125, 3) == ("Good night", 10, false)
  expect folded(caption, 125, 4) == (caption, 16, false)
  expect folded(caption, 10, 4) == ("Good night", 10, false)
  expect folded(caption, 9, 4) == ("Goo… more", 3, true)
  expect folded("\n\n\n", 125, 1) == ("", 0, false)
  expect folded("", 125, 1) == ("", 0, false)
  expect folded(" ", 0, 1, "") == ("", 0, false)
}

test "a blank end is made of whole characters" {
  for text in ["Hi ❤\u{fe0f}", "Hi {scotland}", "Hi\u{600} ", "Hi \u{301}"] {
    expect folded("{text} \u{fe0f}\n", 125, 1) == (text, text.size, false)
  }

  expect folded("Hi\n\u{301}", 125, 1) == ("Hi… more", 2, true)
}

test "a blank end doesn't start inside a tag" {
  for tag in ["#sun", "@ann", "＃", "#a-"] {
    text = "Hi {tag}\u{3164}\u{3164}"
    expect folded("{text} \u{3164}\n", 125, 1) == (text, text.size, false)
    expect folded(text, length(text) - 1, 1, "…") == ("Hi…", 2, true)
  }

  expect folded("Hi sun\u{3164}\u{3164}\n", 125, 1) == ("Hi sun", 6, false)
}

// An emoji's tag characters are invisible, and only a hashtag can hold them.
test "a blank end starts where each kind of tag ends" {
  joins = JoinTable.new([Entry { first: '\u{e0067}', last: '\u{e0067}', role: :plain }])
  expect fold("#a\u{3164}\u{e0067}\n", 125, 1, "…", joins).text == "#a\u{3164}\u{e0067}"
  expect fold("@a\u{3164}\u{e0067}\n", 125, 1, "…", joins).text == "@a\u{3164}"
}

const words = ["a", "night", ".", "#", "@a", "t.co", "10", "❤", "\u{301}", "\u{600}"]
const blanks = [" ", "\n", "\r\n", "\u{a0}", "\u{2800}", "\u{200d}", "\u{fe0f}", "\u{3164}"]

// No caption here has an ellipsis of its own. The second table gives any roles to its blanks.
test "a preview's ellipsis hides something visible, just where a fold's would" (seed: u64) {
  var rng = random.new(seed), caption = ""
  for _ in 0..rng.below(5) {
    caption.add(words[rng.below(words.size)])
    while rng.chance(0.7) { caption.add(blanks[rng.below(blanks.size)]) }
  }

  custom = make_table(edit rng, "\u{a0}\u{2800}\u{200d}\u{fe0f}\u{3164}".char_list())
  for joins in [standard_joins, custom] {
    for limit in 1..=caption.char_count() {
      text = preview(caption, limit, joins)
      expect text.ends_with("…") == not is_blank(caption[text.trim_suffix("…").size..])
      expect text == fold(caption, limit, 1 << 56, "…", joins).text
    }
  }
}

// The bitmap on the stack has room for 1 KB, and a longer scan starts again with a list.
test "a blank end can start at the edge of the bitmap" {
  edge = each(64, 1024, 16 * 1024)
  for size in edge - 2..=edge + 2 {
    text = "a".repeat(size)
    expect preview("{text}\r\n ", size) == text
    expect preview("{text}\r\n ", size - 1) == "{text[2..]}…"
  }
}

test "a huge blank end is left out in one pass" {
  n = 200_000
  fillers = "\u{3164}".repeat(n)
  for limit in [125, n] {
    expect preview("a" + " ".repeat(n), limit) == "a"
    expect preview("a " + "\u{2063}".repeat(n), limit) == "a"
    expect preview("a #b{fillers}\n", limit) == "a…"
  }

  expect preview("a #b{fillers}\n", n + 4) == "a #b{fillers}"
}

test "a huge blank end is left out of a fold in one pass" {
  n = 200_000
  fillers = "\u{3164}".repeat(n)
  expect folded("a" + "\r\n".repeat(n), n, n) == ("a", 1, false)
  expect folded("a{fillers}\n", 2 * n, 1) == ("a", 1, false)
  expect folded("a #b{fillers}\n", 2 * n, 1) == ("a #b{fillers}", 4 + 3 * n, false)
  expect folded("a #b{fillers}\n", n, 1) == ("a… more", 1, true)
  expect folded("a" + "\u{fe0f}".repeat(n) + "\n", 125, 1).1 == 1 + 3 * n
}
