// A plain version of `fold`, written from the README, for calls that aren't refused. It measures
// each text anew.

import captions { Folded, JoinTable }
import ./plain_preview
import ./plain_stops

pub fn fold(caption: Str, limit: Size, max_lines: Size, ending: Str, joins: JoinTable) -> Folded {
  for kept in [caption.size, plain_preview.blank_end(caption, joins)] {
    text = caption[..kept]
    if length(text, joins) <= limit and line_count(text) <= max_lines {
      return Folded { text, kept, has_more: false }
    }
  }

  var room = limit - length(ending, joins)
  if line_breaks(caption).get(max_lines - 1) is some(line_break) {
    room = min(room, plain_stops.cursor_stops(caption, joins)[1..].count(end => end <= line_break))
  }

  var kept = plain_preview.best_cut(caption, room, joins)
  if ending.starts_with("…") { kept = plain_preview.drop_punctuation(caption, kept, joins) }
  Folded { text: "{caption[..kept]}{ending}", kept, has_more: true }
}

pub fn line_count(text: Str) -> Int { line_breaks(text).size + 1 }

// Returns the byte offset where each line break starts.
fn line_breaks(text: Str) -> List<Int> {
  var found = List<Int>(), at = 0, previous = ' '
  for char in text.chars {
    is_break = char is '\n' | '\r' | '\u{b}' | '\u{c}' | '\u{85}' | '\u{2028}' | '\u{2029}'
    if is_break and (previous, char) != ('\r', '\n') { found.push(at) }
    at += char.utf8_size()
    previous = char
  }

  found
}

fn length(text: Str, joins: JoinTable) -> Int { plain_stops.cursor_stops(text, joins).size - 1 }
