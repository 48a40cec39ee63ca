import captions { Entry, JoinTable, Role, fold, preview, standard_joins }
import random { Rng }

fn shown(caption: Str, limit: Size) -> Text { preview(caption, limit) }

test shown {
  "Price 1,000,000 dollars", 12 => "Price…"
  "Price 1,000,000 dollars", 13 => "Price…"
  "Price 1,000,000 dollars", 15 => "Price…"
  "Price 1,000,000 dollars", 16 => "Price 1,000,000…"
  "Doors 10:30 tonight", 11     => "Doors…"
  "12345678901234567890", 10    => "…"
  "v1.2.3.4.5.6", 8             => "v…"
}

fn beside_number(caption: Str, limit: Size) -> Text { preview(caption, limit) }

// What's around a number is no part of it, and no word ends where it does.
test beside_number {
  "Only $1,299.99 today", 14   => "Only $…"
  "Only $1,299.99 today", 15   => "Only $1,299.99…"
  "It costs 1,000, really", 16 => "It costs 1,000…"
  "Top 1...2...3...4", 12      => "Top 1...2…"
  "Run 10,000metres", 14       => "Run 10,000met…"
}

fn overlapping(caption: Str, limit: Size) -> Text { preview(caption, limit) }

// A number can begin inside a tag, and end with the digit of a keycap.
test overlapping {
  "Hi #2026,2027 recap", 10 => "Hi…"
  "Hi #2026,2027 recap", 14 => "Hi #2026,2027…"
  "Hi @a1:2b recap", 8      => "Hi…"
  "Hi t.co/#é1,000 ok", 14  => "Hi…"
  "Countdown 1,23️⃣ go", 14  => "Countdown…"
}

test "a fold keeps a number whole or leaves it out" {
  caption = "Price 1,000,000 dollars"
  expect fold(caption, 18, 2, "… more")
    == captions.Folded { text: "Price… more", kept: 5, has_more: true }
  expect fold(caption, 12, 2, "") == captions.Folded { text: "Price", kept: 5, has_more: true }
}

const neighbors = [
  " ",
  "\n",
  "a",
  "$",
  "#",
  "@",
  "-",
  ".",
  ",",
  ":",
  "t.co",
  "é",
  "猫",
  "\u{20e3}",
  "\u{600}",
]

// A caption, and where its numbers were put.
data Sample { caption: Text, spans: List<(Int, Int)> }

fn make_sample(edit rng: Rng) -> Sample {
  var caption = "", spans = List<(Int, Int)>()
  for _ in 0..rng.below(12) {
    if rng.chance(0.4) {
      start = caption.size
      caption.add_int(rng.below(200))
      while rng.chance(0.5) {
        caption.add("{[".", ",", ":"][rng.below(3)]}{rng.below(20)}")
      }

      spans.push((start, caption.size))
    } else {
      caption.add(neighbors[rng.below(neighbors.size)])
    }
  }

  Sample { caption, spans }
}

// The test knows where the numbers are because it put them there, and not by parsing.
test "no preview or fold shows part of a number" (seed: u64, role: Role) {
  var rng = random.new(seed)
  Sample { caption, spans } = make_sample(edit rng)
  custom = JoinTable.new([Entry { first: 'é', last: 'é', role }])
  for joins in [standard_joins, custom] {
    for limit in 1..=caption.char_count() {
      ending = ["…", " ", ""][rng.below(3)]
      for kept in [
        preview(caption, limit, joins).trim_suffix("…").size,
        fold(caption, limit, rng.between(1, 3), ending, joins).kept,
      ] {
        expect not spans.any(((start, end)) => start < kept < end)
      }
    }
  }
}
