import captions { Entry, JoinTable, fold, preview, standard_joins }
import random { Rng }
import unicode
import ./checks { expect_plain_fold, expect_plain_preview, folded }
import ./generators { make_table }
import ./plain_fold
import ./plain_preview
import ./samples { droppable }

fn shown(caption: Str, limit: Size) -> Text { preview(caption, limit) }

test shown {
  "We made it to the top. What a view", 24 => "We made it to the top…"
  "We made it to the top. What a view", 34 => "We made it to the top. What a view"
  "Flour, butter, sugar and eggs", 16      => "Flour, butter…"
  "Flour, butter, sugar and eggs", 12      => "Flour…"
  "Wait... what happened", 10              => "Wait…"
  "Wait… what happened", 10                => "Wait…"
  "Really?! I had no idea", 10             => "Really?!…"
  "\"Go on.\" So we did", 10               => "\"Go on.\"…"
  "Wait...", 7                             => "Wait..."
}

test "punctuation is only dropped before an ending that begins with an ellipsis" {
  caption = "Sunday.\n.\n.\n.\n#sunset"
  expect folded(caption, 125, 1, " (more)") == ("Sunday. (more)", 7, true)
  expect folded(caption, 125, 1, " …") == ("Sunday. …", 7, true)
  expect folded(caption, 125, 1, "") == ("Sunday.", 7, true)
  expect folded("Link in bio...\nThanks", 125, 1) == ("Link in bio… more", 11, true)
  expect folded("Flour, butter, sugar and eggs", 22, 1) == ("Flour, butter… more", 13, true)
  expect folded("海へ行きました。\n楽しかった", 125, 1, "…続きを読む")
    == ("海へ行きました…続きを読む", 21, true)
}

test "a caption with nothing hidden keeps its punctuation" {
  expect folded("Good night.", 125, 1) == ("Good night.", 11, false)
  expect folded("Good night.\n\n", 125, 1) == ("Good night.", 11, false)
}

test "a Greek question keeps its question mark, and so any semicolon stays" {
  expect preview("Πού είσαι; Σε περιμένω εδώ", 12) == "Πού είσαι;…"
  expect preview("Flour; butter and eggs", 10) == "Flour;…"
  expect fold("Πού είσαι;\nΣε περιμένω", 125, 1, "… more")
    == captions.Folded { text: "Πού είσαι;… more", kept: 18, has_more: true }
}

// All the punctuation that Unicode calls a question mark.
const question_marks =
  "?¿\u{37e}\u{55e}\u{61f}\u{1367}\u{1945}⁇⁈⁉\u{2cfa}\u{2cfb}\u{2e2e}\u{2e54}\u{a60f}\u{a6f7}"
    + "\u{fe16}\u{fe56}？\u{11143}\u{1e95f}"

// Keyboards and services often store a mark as the one that Unicode normalizes it to.
test "no question loses its question mark, however that's stored" {
  for mark in question_marks.chars {
    for question in ["Where{mark}", unicode.nfkc("Where{mark}")] {
      caption = "{question}\nI'm waiting"
      expect preview(caption, 9) == "{question}…"
      expect fold(caption, 125, 1, "… more").text == "{question}… more"
    }
  }
}

test "a full-width colon and Urdu's full stop are dropped" {
  expect preview("Note： wonderful", 8) == "Note…"
  expect preview("Note\u{6d4} wonderful", 8) == "Note…"

  caption = "材料：\n卵と砂糖"
  expect fold(caption, 125, 1, "… more")
    == captions.Folded { text: "材料… more", kept: 6, has_more: true }
  expect fold(caption, 125, 1, "") == captions.Folded { text: "材料：", kept: 9, has_more: true }
}

fn among_blanks(caption: Str, limit: Size) -> Text { preview(caption, limit) }

// A run is only dropped if it has punctuation, and only in whole characters.
test among_blanks {
  "Bonjour\u{a0}: voici la plage", 12   => "Bonjour…"
  "Bonjour.\u{200e} Voici la plage", 12 => "Bonjour…"
  "Bonjour\u{200e} voici la plage", 12  => "Bonjour\u{200e}…"
  "Bonjour.\u{301} Voici la plage", 12  => "Bonjour.\u{301}…"
  "Bonjour.\u{301}. Voici la plage", 12 => "Bonjour.\u{301}…"
  "Love ❤\u{fe0f}. Wonderful", 12       => "Love ❤\u{fe0f}…"
}

test "dropping can take the control that closes a change of direction" {
  expect preview("\u{2068}Acme Inc.\u{2069} sponsored this", 13) == "\u{2068}Acme Inc…"
}

fn room_unused(caption: Str, limit: Size) -> Text { preview(caption, limit) }

test room_unused {
  "So . . . . . . . tired", 18 => "So…"
  "... and so on", 5           => "…"
  " .\n. and so on", 6         => "…"
}

fn after_tag_or_address(caption: Str, limit: Size) -> Text { preview(caption, limit) }

// ASCII punctuation that touches an address is part of it. The Hangul filler is a letter that shows
// nothing, and so can be part of a tag.
test after_tag_or_address {
  "See #sunset. Wonderful", 16      => "See #sunset…"
  "See @ann, wonderful", 12         => "See @ann…"
  "See t.co. Wonderful", 12         => "See t.co.…"
  "See t.co, ... wonderful", 16     => "See t.co,…"
  "See t.co.\u{200e} Wonderful", 12 => "See t.co.\u{200e}…"
  "See t.co。 Wonderful", 12        => "See t.co…"
  "See t.co… Wonderful", 12         => "See t.co…"
  "See #a\u{3164}. Wonderful", 12   => "See #a\u{3164}…"
  "See @a.\u{3164}. Wonderful", 12  => "See @a.\u{3164}…"
  "t.co/@a.\u{3164}, wonderful", 12 => "t.co/@a.\u{3164}…"
}

fn after_prefix(caption: Str, limit: Size) -> Text { preview(caption, limit) }

// The prefix would join the ellipsis, or the space that it has joined would be left before it.
test after_prefix {
  "ab\u{600}\n... wonderful", 9 => "ab\u{600}\n.…"
  "ab\u{600} ... wonderful", 9  => "ab\u{600} .…"
  "ab\u{600}... wonderful", 9   => "ab\u{600}.…"
}

test "the listed punctuation is dropped, and nothing else that's visible" {
  set_time_limit(120s)
  var dropped = List<Char>()
  for code in u32(0)..0x110000 {
    char = Char.of(code) else continue
    if not plain_preview.is_space(char) and preview("Hello{char}\tworld", 8) == "Hello…" {
      dropped.push(char)
    }
  }

  // A prefix never comes before an ellipsis.
  expect dropped.filter(char => standard_joins.role(char) is not :prefix)
    == droppable.char_list().sorted()
}

test "previews and folds drop all the listed punctuation" {
  for char in droppable.chars {
    expect preview("Note{char} wonderful", 8) == "Note…"
    expect fold("Note{char}\nwonderful", 125, 1, "… more").text == "Note… more"
  }
}

fn is_dropped(text: Str) -> Bool { preview("Note{text}\twonderful", 8) == "Note…" }

test "a full-width or half-width form is dropped just when its ordinary form is" {
  for code in u32(0xff01)..=0xffee {
    form = Char.of(code) else continue
    if unicode.category(form).label[0] != 'P' { continue }

    expect is_dropped("{form}") == is_dropped(unicode.nfkc("{form}"))
  }
}

const pieces = [
  "a",
  "猫",
  "!",
  "-",
  "#",
  "@a",
  "t.co",
  ".",
  ".",
  ",",
  "…",
  "。",
  "\u{964}",
  " ",
  " ",
  "\n",
  "\u{a0}",
  "\u{200d}",
  "\u{200e}",
  "\u{3164}",
  "\u{301}",
  "\u{600}",
]

// Returns a caption that's thick with punctuation, and with all that can keep it from being
// dropped.
fn make_caption(edit rng: Rng) -> Text {
  var caption = ""
  for _ in 0..rng.below(16) { caption.add(pieces[rng.below(pieces.size)]) }
  caption
}

// A table gives any roles to this punctuation, and these spaces and invisible code points.
const with_any_role = ['。', '\u{964}', '\u{a0}', '\u{200e}', '\u{3164}']

test "previews of punctuation match the plain version" (seed: u64) {
  var rng = random.new(seed)
  custom = make_table(edit rng, with_any_role)
  for _ in 0..5 {
    caption = make_caption(edit rng)
    for limit in 0..=caption.char_count() {
      expect_plain_preview(caption, limit)
      expect_plain_preview(caption, limit, custom)
    }
  }
}

test "folds of punctuation match the plain version" (seed: u64) {
  var rng = random.new(seed)
  custom = make_table(edit rng, with_any_role)
  for _ in 0..5 {
    caption = make_caption(edit rng)
    for limit in 1..=caption.char_count() {
      max_lines = rng.between(1, 3)
      ending = ["…", "…", " ", ""][rng.below(4)]
      expect_plain_fold(caption, limit, max_lines, ending)
      expect_plain_fold(caption, limit, max_lines, ending, custom)
    }
  }
}

// An ending that's a space has the same room as an ellipsis, and drops nothing.
test "dropping only takes punctuation and blanks, from a caption that's cut" (seed: u64) {
  var rng = random.new(seed)
  caption = make_caption(edit rng)
  for limit in 1..=caption.char_count() {
    max_lines = rng.between(1, 3)
    (dropped, whole) = (fold(caption, limit, max_lines, "…"), fold(caption, limit, max_lines, " "))
    expect dropped.kept <= whole.kept and dropped.has_more == whole.has_more
    expect dropped.has_more or dropped == whole
    for char in caption[dropped.kept..whole.kept].chars {
      expect droppable.contains("{char}") or plain_preview.is_blank("{char}")
    }

    expect unicode.grapheme_count(dropped.text)
      == unicode.grapheme_count(caption[..dropped.kept]) + Int(dropped.has_more)
  }
}

// Work that grew with the square of the size would take hours on these.
test "a huge run of punctuation is dropped in one pass" {
  n = 100_000
  (fillers, dots) = ("\u{3164}".repeat(n), ".".repeat(n))
  for (kept, dropped) in [
    ("", dots),
    ("a", dots),
    ("a", ".\n".repeat(n) + "."),
    ("a", "{fillers},"),
    ("t.co{dots}", " {dots}"),
    ("#a{fillers}", dots),
    ("@a" + ".\u{3164}".repeat(n), dots),
    ("a\u{600} {fillers}.", dots),
  ] {
    shown = kept + dropped
    caption = "{shown}\nmore"
    expect preview(caption, captions.length(shown) + 1) == "{kept}…"
    expect fold(caption, caption.size, plain_fold.line_count(shown), "… more").text
      == "{kept}… more"
  }
}

// Each cut before the dots follows a prefix or a space.
test "a huge run of punctuation is passed in one pass, when a table makes prefixes of it" {
  joins = JoinTable.new(['é', '。'].map(char => Entry { first: char, last: char, role: :prefix }))
  kept = "aé" + "\t\u{2063}。".repeat(100_000) + "\t."
  expect fold("{kept}..\nmore", kept.size, 1, "…", joins).text == "{kept}…"
}
