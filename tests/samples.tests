// Pieces of captions that the tests share.

import captions { Role }
import unicode

pub const family = "👨\u{200d}👩\u{200d}👧\u{200d}👦"
pub const scotland = "🏴\u{e0067}\u{e0062}\u{e0073}\u{e0063}\u{e0074}\u{e007f}"
pub const keycap = "#\u{fe0f}\u{20e3}"

// The joiners and punctuation that Persian, Catalan, Hebrew, Tibetan and Japanese write in words,
// and then the rest of what Unicode allows in a name.
pub const inside_words =
  "\u{200c}\u{200d}·\u{5be}\u{5f3}\u{5f4}\u{f0b}\u{f0c}\u{3003}〜～゛゜゠・･\u{387}℘℮"

// The Chinese and Japanese letters that have no script of their own.
pub const without_script = "〆〱〲〳〴〵〼ーｰﾞﾟ"

// The zero-width space and the Braille blank, which are spaces to a preview but not to Unicode.
pub const other_spaces = "\u{200b}\u{2800}"

// The punctuation that's dropped before an ellipsis.
pub const droppable =
  ".,:…。、．，：｡､" + "\u{589}\u{60c}\u{6d4}\u{964}\u{965}\u{104a}\u{104b}\u{1362}\u{1363}\u{17d4}"

pub const sample_tags: List<Text> = [
  "#a",
  "#sunset",
  "#golden_hour_2027",
  "#t-shirt",
  "#cafe\u{301}",
  "#夕焼け",
  "＃猫",
  "#नमस्ते",
  "#pizza🍕",
  "#{family}🇯🇵",
  "#my{keycap}*\u{20e3}",
  "#col·legi",
  "#צה\u{5f4}ל",
  "#བོད་ཡིག",
  "@b",
  "@ann.lee",
  "@_.ann._",
  "＠アン・リー",
]

pub const sample_addresses: List<Text> = [
  "t.co",
  "BIT.LY/3xYzAbQ",
  "163.com",
  "https://example.com/photos?of=ann&size=2#top",
  "https://xn--kln-sna.de:8080/~ann/@home",
  "ann+prints@example.co.uk",
  "@ann@mastodon.social",
  "(@ann.lee)!",
]

pub const sample_words: List<Text> = [
  "a",
  "lovely",
  "day.",
  " ",
  " ",
  " ",
  "\r\n",
  "\u{a0}",
  "\u{200b}",
  "\u{2800}",
  "\u{200e}",
  "\u{fe0f}",
  ".",
  "-",
  "(",
  "#",
  "@",
  "…",
  "e\u{301}",
  "夕日",
  "ね",
  "ー",
  "7\u{20e3}",
  "。",
  "・",
  "·",
  "한국",
  "क्षि",
  "\u{600}",
  "🇯🇵",
  "👍🏽",
  family,
  keycap,
  scotland,
]

// Code points that have a role in the standard table, in as many sizes as it comes in.
pub table chars_with(role: Role) -> Str {
  :plain                  => "a é猫𝒜"
  :control                => "\t\u{ad}\u{200b}\u{e0001}"
  :carriage_return        => "\r"
  :line_feed              => "\n"
  :mark                   => "\u{301}\u{5c1}\u{610}\u{64e}\u{20e3}\u{3099}\u{fe0f}\u{1d167}\u{e0067}"
  :modifier               => "\u{1f3fd}"
  :spacing_mark           => "\u{93e}\u{11000}"
  :prefix                 => "\u{600}\u{d4e}\u{110bd}"
  :flag_letter            => "\u{1f1ef}\u{1f1f5}"
  :pictograph             => "👩❤©"
  :joiner                 => "\u{200d}"
  :consonant              => "क\u{11103}"
  :linker                 => "\u{94d}\u{11133}"
  :non_joiner             => "\u{200c}"
  :hangul_lead            => "\u{1112}\u{a960}"
  :hangul_vowel           => "\u{1161}\u{d7b0}"
  :hangul_tail            => "\u{11ab}"
  :hangul_open_syllable   => "하"
  :hangul_closed_syllable => "한"
}

// Returns a code point with the role. `choice` picks among the samples.
pub fn char_with(role: Role, choice: Size = 0) -> Char {
  chars = chars_with(role).char_list()
  chars[choice % chars.size]
}

// Returns every code point that has one of Unicode's properties.
pub fn chars_having(property: Str) -> List<Char> {
  ranges = unicode.property_ranges(property) else panic("Unicode has no {property}")
  var chars = List<Char>()
  for i in 0..ranges.size by 2 {
    for code in ranges[i]..=ranges[i + 1] {
      if Char.of(u32(code)) is some(char) { chars.push(char) }
    }
  }

  chars
}

// Returns an emoji for each code point that one can begin with, in each way that it's written.
pub fn every_emoji() -> List<Text> {
  chars_having("Emoji").flat_map(emoji_of) + [family, scotland]
}

fn emoji_of(char: Char) -> List<Text> {
  match char {
    '#' | '*' | '0'..='9' => ["{char}\u{fe0f}\u{20e3}", "{char}\u{20e3}"]
    '\u{1f1e6}'..='\u{1f1ff}' => ["{char}{char}"]
    '\u{1f3fb}'..='\u{1f3ff}' => ["👍{char}"]
    else => ["{char}", "{char}\u{fe0f}"]
  }
}
