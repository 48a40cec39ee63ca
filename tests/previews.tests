import captions { Entry, JoinTable, preview }
import ./samples { family }

fn shown(caption: Str, limit: Size) -> Text { preview(caption, limit) }

// What fits, and the smallest limits.
test shown {
  "", 0                 => ""
  "Sunset ", 7          => "Sunset "
  "{family}{family}", 2 => "{family}{family}"
  "Sunset", 1 << 56     => "Sunset"
  "Sunset", 5           => "Suns…"
  "Sunset", 1           => "…"
  "Sunset", 0           => ""
  "       x", 5         => "…"
}

fn at_word(caption: Str, limit: Size) -> Text { preview(caption, limit) }

test at_word {
  "Golden hour at the lake", 15         => "Golden hour at…"
  "Golden hour at the lake", 14         => "Golden hour…"
  "Golden hour \r\n\r\nat the lake", 16 => "Golden hour…"
  "abcd efghijklm", 9                   => "abcd…"
  "abcd efghijklm", 10                  => "abcd efgh…"
  "We hiked 10\u{a0}km", 13             => "We hiked…"
  "We don't know", 8                    => "We don'…"
  "So tasty🍕🍕🍕", 9                   => "So tasty…"
  "So tasty🍕🍕🍕", 10                  => "So tasty🍕…"
  "今日は 湖で「夕日」を見た", 8        => "今日は 湖で…"
  "สวย\u{200b}มากมาก", 7                => "สวย…"
}

fn whole_characters(caption: Str, limit: Size) -> Text { preview(caption, limit) }

test whole_characters {
  "{family}{family}{family}", 2 => "{family}…"
  "🇯🇵🇫🇷🇧🇷🇰🇪", 3                 => "🇯🇵🇫🇷…"
  "cafe\u{301}s!", 5            => "cafe\u{301}…"
  "ab\u{600}\tcd", 4            => "ab…"
}

fn whole_tags(caption: Str, limit: Size) -> Text { preview(caption, limit) }

test whole_tags {
  "Hi #sunset lovers", 11         => "Hi #sunset…"
  "Hi #sunset lovers", 10         => "Hi…"
  "#goldenhour", 10               => "…"
  "Look at it #one#two#three", 22 => "Look at it #one#two…"
  "Look at it (#sunset)", 16      => "Look at it…"
  "With @ann.lee today", 10       => "With…"
  "I love #pizza🍕🍕 a lot", 15   => "I love…"
  "きれいな#夕焼け空です", 9      => "きれいな…"
  "ab\u{600}#sunset", 6           => "ab…"
}

test "a preview follows the caller's table" {
  joins = JoinTable.new([Entry { first: '①', last: '⑨', role: :flag_letter }])
  expect preview("①②③④⑤⑥⑦", 3, joins) == "①②③④…"
}
