import captions { Entry, JoinTable, Role, length, preview }
import random
import ./checks { expect_plain_preview, expect_whole_or_left_out, folded }

fn whole_addresses(caption: Str, limit: Size) -> Text { preview(caption, limit) }

test whole_addresses {
  "Prints: https://example.com/photos", 20 => "Prints…"
  "Prints: https://example.com/photos", 27 => "Prints…"
  "Prints: https://example.com/photos", 34 => "Prints: https://example.com/photos"
  "Prints: example.com/photos today", 26   => "Prints…"
  "Prints: example.com/photos today", 27   => "Prints: example.com/photos…"
  "bit.ly/3xYzAbQ is the shop", 10         => "…"
  "Hi @ann@mastodon.social", 20            => "Hi…"
  "Mail ann.lee@example.com now", 14       => "Mail…"
  "Mail ann.lee@example.com now", 25       => "Mail ann.lee@example.com…"
  "詳しくはexample.com/aを見て", 17        => "詳しくは…"
  "詳しくはexample.com/aを見て", 18        => "詳しくはexample.com/a…"
  "Shot by @ann.lee. Lovely", 17           => "Shot by…"
  "Shot by @ann.lee. Lovely", 18           => "Shot by @ann.lee.…"
}

fn not_addresses(caption: Str, limit: Size) -> Text { preview(caption, limit) }

test not_addresses {
  "v1.x.3.y.5.z", 8     => "v1.x.3…"
  "Wait...whatever", 13 => "Wait...whate…"
}

test "a fold keeps an address whole or leaves it out" {
  caption = "Prints: example.com/photos\nAsk me"
  expect folded(caption, 32, 1) == ("Prints: example.com/photos… more", 26, true)
  expect folded(caption, 31, 1) == ("Prints… more", 6, true)
  expect folded("Prints: example.com.\n.\nAsk me", 125, 2)
    == ("Prints: example.com.… more", 20, true)
}

test "an address is whole with any ASCII symbol, wherever it is" {
  for byte in u8('!')..='~' {
    char = Char(byte)
    for address in ["{char}{char}t.co", "t.co{char}{char}", "a{char}b/t.co/a{char}b"] {
      expect_whole_or_left_out(address)
    }
  }
}

test "an address is whole however far its dot is from the limit" {
  filler = "a/".repeat(each(40, 600, 9000))
  for address in ["{filler}t.co", "t.co/{filler}"] {
    for limit in [9, address.size / 2, address.size + 3] {
      expect preview("Hi {address} there", limit) == "Hi…"
    }
  }
}

// Going back to the start of one lands inside the next.
test "tags and addresses that overlap are whole together" {
  for word in ["#ét.co", "t.co/#café", "@éa@t.co/@é", "#é-t.co/#ét.co/#é", "t.co/#a1️⃣t.co"] {
    expect_whole_or_left_out(word)
  }

  expect preview("Hi @é@t.co/@é", 12) == "Hi @é…"  // These only touch.
}

test "previews match the plain version, with anything in any place of a short address" {
  place = each(0..6)
  for code in u32(0)..0x180 {
    var chars = "(t.co)".char_list()
    chars[place] = Char.of(code) else continue
    for caption in ["----{Text.from_chars(chars)}--", "----{Text.from_chars(chars[..5])}"] {
      for limit in [3, 7, 11] { expect_plain_preview(caption, limit) }
    }
  }
}

// The table gives é each role in turn, so that it can join either end of an address.
test "previews of tags among addresses match the plain version" (seed: u64, role: Role) {
  var rng = random.new(seed), caption = ""
  pieces = ["t.co", "a", "Z", "7", ".", ".", "-", "/", "#", "@", "é", "猫", "\u{20e3}", " "]
  for _ in 0..rng.below(20) { caption.add(pieces[rng.below(pieces.size)]) }

  joins = JoinTable.new([Entry { first: 'é', last: 'é', role }])
  for limit in 0..=length(caption) + 1 {
    expect_plain_preview(caption, limit)
    expect_plain_preview(caption, limit, joins)
  }
}

test "a huge address, or a huge run that's none, is shortened in one pass" {
  n = 100_000
  expect preview("a " + "a@".repeat(n) + "t.co", 2 * n) == "a…"
  expect preview("a t.co" + "#a".repeat(n), 2 * n) == "a…"
  expect preview("a " + "#ét.co/".repeat(n), 7 * n) == "a…"
  expect preview("a.".repeat(n), 2 * n - 1) == "a.".repeat(n - 2) + "a…"
  expect preview("#a".repeat(n), 2 * n - 1) == "#a".repeat(n - 1) + "…"
  expect preview("ét.co".repeat(n), 5 * n - 1) == "ét.co".repeat(n - 1) + "é…"
}

// Each end of a word is inside an address, and nothing before it would end a tag.
test "a huge caption is shortened in one pass, when a table joins its words to addresses" {
  joins = JoinTable.new(
    captions.standard_entries()
      + ['猫', '👩'].map(char => Entry { first: char, last: char, role: :prefix })
  )

  n = 125_000
  cats = "猫t.co-".repeat(n)
  expect preview(cats, 624_999, joins) == "猫t.co-".repeat(n - 1) + "…"
  expect captions.fold(cats, 624_999, 2, "… more", joins)
    == captions.Folded { text: "猫t.co-".repeat(n - 2) + "… more", kept: 999_984, has_more: true }
  expect preview("t.co-👩".repeat(n), 624_999, joins) == "t.co-👩".repeat(n - 2) + "t.co-…"
}
