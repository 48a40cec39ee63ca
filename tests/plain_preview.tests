// A plain version of `preview`, written from the README. It finds every tag, address and number,
// and then tries every cut.

import captions { JoinTable, standard_joins }
import unicode
import ./plain_stops
import ./samples { droppable, inside_words, other_spaces, without_script }

pub fn preview(caption: Str, limit: Size, joins: JoinTable) -> Text {
  for kept in [caption.size, blank_end(caption, joins)] {
    if plain_stops.cursor_stops(caption[..kept], joins).size - 1 <= limit { return caption[..kept] }
  }

  if limit == 0 { return "" }
  cut = best_cut(caption, limit - 1, joins)
  "{caption[..drop_punctuation(caption, cut, joins)]}…"
}

// Returns where a caption's blank end starts. It tries the longest first.
pub fn blank_end(caption: Str, joins: JoinTable) -> Size {
  tags = tag_spans(caption)
  plain_stops.cursor_stops(caption, joins).first_where(at => {
    is_blank(caption[at..]) and not tags.any(((start, end)) => start < at < end)
  }) else panic("an empty end is blank")
}

pub fn is_blank(text: Str) -> Bool {
  text.char_list().all(char => is_space(char) or unicode.is_default_ignorable(char))
}

// Returns how many bytes a cut keeps without its punctuation. It tries the longest run first.
pub fn drop_punctuation(caption: Str, cut: Size, joins: JoinTable) -> Size {
  whole = tag_spans(caption) + address_spans(caption) + number_spans(caption)
  for kept, at in plain_stops.cursor_stops(caption[..cut], joins) {
    seen = caption[at..cut].char_list().filter(char => is_seen(char) and not is_space(char))
    if seen.is_empty() or not seen.all(char => droppable.contains("{char}")) { continue }
    if can_end(caption[..at], kept, whole, joins) { return at }
  }

  cut
}

// Says whether an ellipsis can follow a caption's beginning, which has `length` characters.
fn can_end(kept: Str, length: Int, whole: [(Int, Int)], joins: JoinTable) -> Bool {
  if whole.any(((start, end)) => start < kept.size < end) { return false }
  if kept.char_list().last_where(is_seen) is some(last) and is_space(last) { return false }
  plain_stops.cursor_stops("{kept}…", joins).size == length + 2
}

// Returns the best cut that keeps at most `room` characters, which is fewer than the caption has.
pub fn best_cut(caption: Str, room: Size, joins: JoinTable) -> Size {
  stops = plain_stops.cursor_stops(caption, joins)
  whole = tag_spans(caption) + address_spans(caption) + number_spans(caption)
  var last_cut = 0, last_word_end: Int? = none
  for kept in 1..=room {
    at = stops[kept]
    if not can_end(caption[..at], kept, whole, joins) { continue }

    last_cut = at
    from_previous = caption[stops[kept - 1]..].char_list()
    if 2 * kept >= room and ends_word(from_previous, caption[at..].char_list()) {
      last_word_end = at
    }
  }

  last_word_end else last_cut
}

// Returns the byte offsets where each tag starts and ends.
fn tag_spans(caption: Str) -> List<(Int, Int)> {
  chars = caption.char_list() + [' ', ' ']
  var spans = List<(Int, Int)>()
  for start, sign in chars {
    is_hashtag = sign is '#' | '＃' and chars[start + 1] is not '\u{fe0f}' | '\u{20e3}'
    if not is_hashtag and sign is not '@' | '＠' { continue }

    is_part = List.filled_by(chars.size, i => {
      is_in_word(chars[i]) or (is_hashtag and (is_in_emoji(chars[i]) or begins_keycap(chars[i..])))
    })

    var end = start + 1
    loop {
      is_link = chars[end] == '-' or (chars[end] == '.' and not is_hashtag)
      if not (is_part[end] or (is_link and is_part[end - 1] and is_part[end + 1])) { break }
      end += 1
    }

    spans.push((byte_size(chars[..start]), byte_size(chars[..end])))
  }

  spans
}

// Returns the byte offsets where each address starts and ends.
fn address_spans(caption: Str) -> List<(Int, Int)> {
  var spans = List<(Int, Int)>(), shape = "", at = 0
  for char in "{caption} ".chars {
    if char is '!'..='~' {
      shape.push_char(shape_of(char))
    } else {
      if shape.contains("a.aa") or shape.contains("0.aa") { spans.push((at - shape.size, at)) }
      shape.clear()
    }

    at += char.utf8_size()
  }

  spans
}

// Returns the byte offsets where each number starts and ends.
fn number_spans(caption: Str) -> List<(Int, Int)> {
  var spans = List<(Int, Int)>(), at = 0
  while at < caption.size {
    start = at
    at += 1
    if not caption[start].is_digit() { continue }

    while caption.bytes[at..] is ['0'..='9', ..] | ['.' | ',' | ':', '0'..='9', ..] { at += 1 }
    spans.push((start, at))
  }

  spans
}

table shape_of(char: Char) -> Char {
  'a'..='z' or 'A'..='Z' => 'a'
  '0'..='9'              => '0'
  else                   => char
}

// Each argument is the rest of the caption, from the start of one of two neighboring characters.
fn ends_word(from_previous: [Char], rest: [Char]) -> Bool {
  (before, after) = (from_previous[0], rest[0])
  if is_no_break(after) {
    return is_space(rest.first_where(char => is_seen(char) and not is_no_break(char)) else ' ')
  }

  begins_another = after is '#' | '＃' | '@' | '＠' or needs_no_spaces(rest)
  is_space(after) or needs_no_spaces(from_previous) or (is_in_word(before) and begins_another)
}

fn needs_no_spaces(chars: [Char]) -> Bool {
  standard_joins.role(chars[0]) is :pictograph | :flag_letter
    or begins_keycap(chars)
    or ["Hani", "Hira", "Kana"].has(unicode.script(chars[0]).label)
    or without_script.contains("{chars[0]}")
}

fn is_in_word(char: Char) -> Bool {
  label = unicode.category(char).label
  label[0] is 'L' | 'M' | 'N' or label == "Pc" or inside_words.char_list().has(char)
}

fn is_in_emoji(char: Char) -> Bool {
  standard_joins.role(char) is :pictograph | :flag_letter | :modifier | :mark
}

fn begins_keycap(chars: [Char]) -> Bool {
  chars is ['#' | '*' | '0'..='9', '\u{fe0f}' | '\u{20e3}', ..]
}

pub fn is_space(char: Char) -> Bool { char.is_space() or other_spaces.contains("{char}") }

fn is_no_break(char: Char) -> Bool { char is '\u{a0}' | '\u{2007}' | '\u{202f}' }

fn is_seen(char: Char) -> Bool { is_space(char) or not unicode.is_default_ignorable(char) }

fn byte_size(chars: [Char]) -> Int { chars.sum(char => char.utf8_size()) }
