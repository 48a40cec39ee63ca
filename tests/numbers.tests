import captions { Entry, JoinTable, Role, fold, preview, standard_joins }
import random { Rng }
import ./checks { expect_plain_fold, expect_plain_preview }
import ./generators { Mix, make_sample }

fn shown(caption: Str, limit: Size) -> Text { preview(caption, limit) }

test shown {
  "Price 1,000,000 dollars", 12 => "Price…"
  "Price 1,000,000 dollars", 13 => "Price…"
  "Price 1,000,000 dollars", 15 => "Price…"
  "Price 1,000,000 dollars", 16 => "Price 1,000,000…"
  "Doors 10:30 tonight", 11     => "Doors…"
  "12345678901234567890", 10    => "…"
  "v1.2.3.4.5.6", 8             => "v…"
}

fn beside_number(caption: Str, limit: Size) -> Text { preview(caption, limit) }

// What's around a number is no part of it, and no word ends where it does.
test beside_number {
  "Only $1,299.99 today", 14   => "Only $…"
  "Only $1,299.99 today", 15   => "Only $1,299.99…"
  "It costs 1,000, really", 16 => "It costs 1,000…"
  "Top 1...2...3...4", 12      => "Top 1...2…"
  "Run 10,000metres", 14       => "Run 10,000met…"
}

fn not_one_number(caption: Str, limit: Size) -> Text { preview(caption, limit) }

// Other digits can be cut, and so can groups that are set apart by spaces.
test not_one_number {
  "Price 1 000 000 dollars", 13    => "Price 1 000…"
  "Price １２３４５６７８ yen", 12 => "Price １２３４５…"
}

fn overlapping(caption: Str, limit: Size) -> Text { preview(caption, limit) }

// A number can begin inside a tag, and end with the digit of a keycap.
test overlapping {
  "Hi #2026,2027 recap", 10 => "Hi…"
  "Hi #2026,2027 recap", 14 => "Hi #2026,2027…"
  "Hi @a1:2b recap", 8      => "Hi…"
  "Hi t.co/#é1,000 ok", 14  => "Hi…"
  "Countdown 1,23️⃣ go", 14  => "Countdown…"
}

test "a fold keeps a number whole or leaves it out" {
  caption = "Price 1,000,000 dollars"
  expect fold(caption, 18, 2, "… more")
    == captions.Folded { text: "Price… more", kept: 5, has_more: true }
  expect fold(caption, 12, 2, "") == captions.Folded { text: "Price", kept: 5, has_more: true }
}

test "a fold drops the full stop after a time, and never cuts at its colon" {
  caption = "Doors at 10:30.\nBring ID"
  expect fold(caption, 125, 1, "… more")
    == captions.Folded { text: "Doors at 10:30… more", kept: 14, has_more: true }
  expect fold(caption, 19, 1, "… more")
    == captions.Folded { text: "Doors at… more", kept: 8, has_more: true }
}

const neighbors: List<Text> = [
  " ",
  "\n",
  "a",
  "$",
  "#",
  "@",
  "-",
  ".",
  ",",
  ":",
  "t.co",
  "é",
  "猫",
  "\u{20e3}",
  "\u{600}",
]

fn make_number(edit rng: Rng) -> Text {
  var number = "{rng.below(200)}"
  while rng.chance(0.5) { number.add("{[".", ",", ":"][rng.below(3)]}{rng.below(20)}") }
  number
}

fn make_mix(edit rng: Rng) -> Mix {
  wholes = List.filled_by(20, _ => make_number(edit rng))
  Mix { most_pieces: 11, wholes, share_of_wholes: 0.4, others: neighbors }
}

test "no preview or fold shows part of a number" (seed: u64, role: Role) {
  var rng = random.new(seed)
  mix = make_mix(edit rng)
  sample = make_sample(edit rng, mix)
  caption = sample.caption
  custom = JoinTable.new([Entry { first: 'é', last: 'é', role }])
  for joins in [standard_joins, custom] {
    for limit in 1..=caption.char_count() {
      ending = ["…", " ", ""][rng.below(3)]
      for kept in [
        preview(caption, limit, joins).trim_suffix("…").size,
        fold(caption, limit, rng.between(1, 3), ending, joins).kept,
      ] {
        expect not sample.is_split_at(kept)
      }
    }
  }
}

// The table gives é each role in turn, so that it can join either end of a number.
test "previews and folds of numbers match the plain version" (seed: u64, role: Role) {
  var rng = random.new(seed)
  mix = make_mix(edit rng)
  caption = make_sample(edit rng, mix).caption
  custom = JoinTable.new([Entry { first: 'é', last: 'é', role }])
  for joins in [standard_joins, custom] {
    for limit in 1..=caption.char_count() {
      max_lines = rng.between(1, 3)
      ending = ["…", " ", ""][rng.below(3)]
      expect_plain_preview(caption, limit, joins)
      expect_plain_fold(caption, limit, max_lines, ending, joins)
    }
  }
}

test "previews match the plain version, with anything in any place of a short number" {
  place = each(0..5)
  for code in List.filled_by(0x180, i => i)
      + [0x660, 0x66c, 0x202f, 0xff0c, 0xff0e, 0xff11, 0xff1a] {
    var chars = "12,34".char_list()
    chars[place] = Char.of(u32(code)) else continue
    caption = "--{Text.from_chars(chars)}--"
    for limit in 3..9 { expect_plain_preview(caption, limit) }
  }
}

test "a huge number is left out in one pass" {
  n = 200_000
  for number in ["1".repeat(n), "1,".repeat(n) + "1"] {
    expect preview("a {number}", number.size + 1) == "a…"
    expect preview("a #{number}", number.size + 2) == "a…"
    expect fold("a ${number}", number.size + 2, 1, "… more").text == "a $… more"
  }
}
