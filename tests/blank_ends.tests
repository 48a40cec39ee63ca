import captions { Entry, JoinTable, Role, fold, preview, standard_joins }
import random
import ./generators { make_table }
import ./plain_preview { is_blank }

fn shown(caption: Str, limit: Size) -> Text { preview(caption, limit) }

test shown {
  "Good night\n", 9       => "Good…"
  "Good night\n", 10      => "Good night"
  "Good night\n", 11      => "Good night\n"
  "Good night.\n\n", 11   => "Good night."
  "Good night.\n\n", 12   => "Good night."
  "Good night.\n\n", 13   => "Good night.\n\n"
  "Good night\n\nx", 12   => "Good night…"
  "\u{2800}".repeat(5), 3 => ""
  "\u{2800}".repeat(5), 0 => ""
}

fn after_whole(caption: Str, limit: Size) -> Text { preview(caption, limit) }

// A blank end starts inside neither a tag nor a character. The Hangul filler is a letter that shows
// nothing.
test after_whole {
  "Hi #ab\u{3164}\n", 7 => "Hi #ab\u{3164}"
  "Hi #ab\u{3164}\n", 6 => "Hi…"
  "Hi ab\u{3164}\n", 6  => "Hi ab"
  "Hi ❤\u{fe0f} \n", 4  => "Hi ❤\u{fe0f}"
  "Hi\u{600} \n", 3     => "Hi\u{600} "
}

const words = ["a", "night", ".", "#", "@a", "t.co", "10", "❤", "\u{301}", "\u{600}"]
const blanks = [" ", "\n", "\r\n", "\u{a0}", "\u{2800}", "\u{200d}", "\u{fe0f}", "\u{3164}"]

// No caption here has an ellipsis of its own. The second table gives any roles to its blanks.
test "a preview's ellipsis hides something visible, just where a fold's would" (seed: u64) {
  var rng = random.new(seed), caption = ""
  for _ in 0..rng.below(5) {
    caption.add(words[rng.below(words.size)])
    while rng.chance(0.7) { caption.add(blanks[rng.below(blanks.size)]) }
  }

  custom = make_table(edit rng, "\u{a0}\u{2800}\u{200d}\u{fe0f}\u{3164}".char_list())
  for joins in [standard_joins, custom] {
    for limit in 1..=caption.char_count() {
      text = preview(caption, limit, joins)
      expect text.ends_with("…") == not is_blank(caption[text.trim_suffix("…").size..])
      expect text == fold(caption, limit, 1 << 56, "…", joins).text
    }
  }
}

// The bitmap on the stack has room for 1 KB, and a longer scan starts again with a list.
test "a blank end can start at the edge of the bitmap" {
  edge = each(64, 1024, 16 * 1024)
  for size in edge - 2..=edge + 2 {
    text = "a".repeat(size)
    expect preview("{text}\r\n ", size) == text
    expect preview("{text}\r\n ", size - 1) == "{text[2..]}…"
  }
}

test "a huge blank end is left out in one pass" {
  n = 200_000
  fillers = "\u{3164}".repeat(n)
  for limit in [125, n] {
    expect preview("a" + " ".repeat(n), limit) == "a"
    expect preview("a " + "\u{2063}".repeat(n), limit) == "a"
    expect preview("a #b{fillers}\n", limit) == "a…"
  }

  expect preview("a #b{fillers}\n", n + 4) == "a #b{fillers}"
}
