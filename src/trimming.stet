// Chooses where a preview ends.
//
// A cut is named by the number of visible characters that it keeps, so `stops[kept]` is its byte
// offset, and no cut can fall inside a character.

import unicode
import ./join_table { JoinTable }
import ./standard
import ./tags

// Returns how many characters to keep, when there's only room for `room` of them. It's the last
// clean cut at the end of a word, unless that wastes over half of the room, and otherwise the last
// clean cut of any kind.
pub fn best_cut(caption: Str, stops: [Size], room: Size, joins: JoinTable) -> Size {
  require room + 1 < stops.size

  claim result <= room
  claim result == 0 or tags.start_around(caption, stops[result]) is none

  var kept = room
  while kept > 0 and 2 * kept >= room {
    decreases kept

    if ends_word(first_char(caption[stops[kept - 1]..]), first_char(caption[stops[kept]..])) {
      clean = last_clean_cut(caption, stops, kept, joins)
      if clean == kept { return kept }
      kept = clean
    } else {
      kept -= 1
    }
  }

  last_clean_cut(caption, stops, room, joins)
}

// Returns the last cut, up to `most`, that's outside every tag and can be followed by an ellipsis.
fn last_clean_cut(caption: Str, stops: [Size], most: Size, joins: JoinTable) -> Size {
  require most < stops.size

  claim result <= most
  claim result == 0 or tags.start_around(caption, stops[result]) is none

  var kept = most
  while kept > 0 {
    decreases kept

    if not can_precede_ellipsis(last_char(caption[..stops[kept]]), joins) {
      kept -= 1
    } else if tags.start_around(caption, stops[kept]) is some(start) {
      // Going back over the whole tag at once means that it's only read once.
      kept = stops[..kept].find_last_where(stop => stop <= start) else panic("the first stop is 0")
    } else {
      return kept
    }
  }

  0
}

// A space would leave the ellipsis adrift, and a prefix would join it.
fn can_precede_ellipsis(char: Char, joins: JoinTable) -> Bool {
  not is_space(char) and joins.role(char) is not :prefix
}

// Says whether a word ends between two visible characters, given the first code point of each.
fn ends_word(before: Char, after: Char) -> Bool {
  if is_space(after) { return not is_no_break_space(after) }
  if is_word_alone(before) { return true }

  (tags.is_sign(after) or is_word_alone(after)) and tags.is_word_part(before)
}

// Emoji, Chinese and Japanese are written without spaces, and can be cut anywhere.
fn is_word_alone(char: Char) -> Bool {
  if char < '\u{80}' { return false }
  if standard.joins.role(char) is :pictograph | :flag_letter { return true }

  unicode.script(char) is :han | :hiragana | :katakana
}

// Thai and Khmer may mark the ends of words with a space that has no width.
fn is_space(char: Char) -> Bool { char.is_space() or char == '\u{200b}' }

fn is_no_break_space(char: Char) -> Bool { char is '\u{a0}' | '\u{2007}' | '\u{202f}' }

fn first_char(text: Str) -> Char {
  var rest = text
  rest.next_char() else panic("a character follows every cut")
}

fn last_char(text: Str) -> Char {
  var rest = text
  rest.next_back() else panic("a cut that keeps a character has text before it")
}
