// Returns the caption with brackets around each stretch that can't be cut.
fn bracketed(caption: Str) -> Text {
  var out = "", at: Size = 0, open: Size? = none
  for char in caption.chars {
    around = start_around(caption, at + char.utf8_size())
    if around == at { out.add("[") }
    out.push_char(char)
    if open is not none and around is none { out.add("]") }
    open = around
    at += char.utf8_size()
  }

  out
}

test bracketed {
  "at #sunset with @ann"              => "at [#sunset] with [@ann]"
  "#one#two@three"                    => "[#one][#two][@three]"
  "(#a_1), #2!"                       => "([#a_1]), [#2]!"
  "# @ ## #-a @.a"                    => "# @ ## #-a @.a"
  "@ann.lee. @ann...so"               => "[@ann.lee]. [@ann]...so"
  "#end.Next #t-shirt- ok"            => "[#end].Next [#t-shirt]- ok"
  "#cafe\u{301}s #закат #शाम"         => "[#cafe\u{301}s] [#закат] [#शाम]"
  "今日は＃夕焼け。＠アン・リー"      => "今日は[＃夕焼け]。[＠アン・リー]"
  "#می\u{200c}روم"                    => "[#می\u{200c}روم]"
  "#pizza🍕 #🇯🇵 #👍🏽 @ann🎉"           => "[#pizza🍕] [#🇯🇵] [#👍🏽] [@ann]🎉"
  "#\u{fe0f}\u{20e3}one #\u{20e3}two" => "#\u{fe0f}\u{20e3}one #\u{20e3}two"
  "#a#\u{20e3}b*c @a*\u{20e3}"        => "[#a#\u{20e3}b]*c [@a]*\u{20e3}"
  "#col·legi #צה\u{05f4}ל #བོད་ཡིག"     => "[#col·legi] [#צה\u{05f4}ל] [#བོད་ཡིག]"
  "ann@example.com"                   => "ann[@example.com]"
}

// Returns what's left after the tag that a cut between the two texts would split.
fn after_tag(before: Str, after: Str) -> Text? {
  caption = before + after
  caption[try end_around(caption, before.size)..]
}

test after_tag {
  "#", "sunset, ok"         => ", ok"
  "#sun", "set"             => ""
  "#sunset", ", ok"         => none
  "sun", "set"              => none
  "@ann", ".lee.\u{3164}.." => ".."
  "#ann", ".lee"            => none
  "#t", "-shirt-"           => "-"
  "#a", "b#\u{20e3}🍕#c"    => "#c"
  "@a", "b#\u{20e3}"        => "#\u{20e3}"
}
