import captions { preview }
import ./checks { expect_plain_preview, expect_whole_or_left_out }
import ./samples { chars_having, every_emoji, inside_words, keycap }

fn whole_tags(caption: Str, limit: Size) -> Text { preview(caption, limit) }

test whole_tags {
  "Hi #sunset lovers", 11         => "Hi #sunset…"
  "Hi #sunset lovers", 10         => "Hi…"
  "#goldenhour", 10               => "…"
  "Look at it #one#two#three", 22 => "Look at it #one#two…"
  "Look at it (#sunset)", 16      => "Look at it…"
  "With @ann.lee today", 10       => "With…"
  "I love #pizza🍕🍕 a lot", 15   => "I love…"
  "きれいな#夕焼け空です", 9      => "きれいな…"
  "ab\u{600}#sunset", 6           => "ab…"
}

test "in text without spaces, a tag takes in the sentence after it" {
  expect preview("@小明今天天气很好我们一起去了长城看日出", 18) == "…"
}

test "a hashtag is whole with a keycap or a half-width middle dot in it" {
  tag = each("#my*\u{fe0f}\u{20e3}hotel", "#my{keycap}one", "#ｱﾝ･ﾘｰ")
  expect preview("Hi {tag} there", 8) == "Hi…"
}

test "a tag is whole with any punctuation that's written inside words" {
  sign = each('#', '@', '＃', '＠')
  for inner in inside_words.chars {
    expect preview("Hi {sign}ab{inner}cdef", 8) == "Hi…"
    for caption in ["Hi {sign}ab{inner}cd ef", "Hi abc{inner}{sign}de", "Hi abc{inner}猫def"] {
      for limit in 0..14 { expect_plain_preview(caption, limit) }
    }
  }
}

test "a hashtag is whole with any emoji, wherever it is" {
  for emoji in every_emoji() {
    for tag in ["#{emoji}ab", "#a{emoji}b", "＃ab{emoji}", "#a-{emoji}-{emoji}{emoji}"] {
      expect_whole_or_left_out(tag)
    }
  }
}

// UAX 31 makes its hashtags of these.
test "a tag is whole with anything that Unicode allows in a name" {
  set_time_limit(120s)
  for char in chars_having("XID_Continue") {
    for sign in ['#', '@'] { expect preview("Hi {sign}a{char}bcde", 7) == "Hi…" }
  }
}
