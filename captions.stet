// Counts captions in the characters that people see, and shortens them without breaking an emoji,
// an accent or a hashtag.

pub module

import ./src/addresses
import ./src/blank_ends
import ./src/character_spec { character_count, is_stop, starts_character }
import ./src/cut_spec
import ./src/ellipsis
import ./src/fold_spec
import ./src/gaps
import ./src/join_table { roles_of }
import ./src/lines
import ./src/numbers
import ./src/punctuation
import ./src/refusals
import ./src/rules
import ./src/scan
import ./src/shortening { Shortened }
import ./src/standard
import ./src/tags

// Says which code points join their neighbors. Build one with `JoinTable.new(entries)`.
pub type JoinTable = join_table.JoinTable
pub type Entry = join_table.Entry
pub type Role = rules.Role
pub type TableError = join_table.TableError
pub type FoldError = refusals.FoldError

// What a feed shows of a caption. `text` is the caption's first `kept` bytes, and then the ending
// if there's more to reveal.
pub data Folded { text: Text, kept: Size, has_more: Bool }

// Unicode 17's table, which is built when your program is.
pub const standard_joins: JoinTable = standard.joins

// Returns the entries of `standard_joins`, for a table that only differs from it in a few places.
pub fn standard_entries() -> List<Entry> { standard.entries() }

// Returns the number of characters that a person sees.
pub fn length(caption: Str, joins: JoinTable = standard_joins) -> Size {
  claim result == character_count(caption, roles_of(joins))
  claim never panics
  claim terminates

  scan.count(caption, joins)
}

// Returns the byte offsets where a cursor can stand, in order: the start of each visible character,
// and then the end of the caption.
pub fn cursor_stops(caption: Str, joins: JoinTable = standard_joins) -> List<Size> {
  spec roles = roles_of(joins)
  claim result.size == character_count(caption, roles) + 1 and result.last() == caption.size
  claim every i in 0..result.size - 1 {
    character_spec.is_start_number(caption, roles, result[i], i)
  }

  claim never panics
  claim terminates

  scan.stops(caption, joins)
}

// Returns the caption if it has at most `limit` visible characters, or else the caption without its
// blank end if that has. Otherwise returns its beginning and an ellipsis (…), which have at most
// `limit` between them, or nothing if the limit is 0.
//
// The cut is at the end of a word, unless that would waste over half of the room. It's never inside
// a visible character, a hashtag, a mention, an address or a number. Punctuation such as a full
// stop or a comma is then dropped from before the ellipsis, unless it's part of an address.
pub fn preview(caption: Str, limit: Size, joins: JoinTable = standard_joins) -> Text {
  spec roles = roles_of(joins)
  spec kept = result.size - "…".size

  // It never exceeds the limit, ellipsis included.
  claim character_count(result, roles) <= limit

  // A caption that fits is unchanged, and one that fits without its blank end just loses that. Any
  // other is its own beginning and an ellipsis.
  spec blank_end = blank_ends.start_from(caption, roles, 0)
  spec fits = character_spec.count_before(caption, roles, blank_end) <= limit
  claim if character_count(caption, roles) <= limit {
    result == caption
  } else if fits {
    result == caption.bytes[..blank_end]
  } else if limit == 0 {
    result == ""
  } else {
    0 <= kept < caption.size and result == caption.bytes[..kept] + "…"
  }

  // There's an ellipsis exactly when what's left out isn't all spaces and invisible code points.
  claim if fits {
    gaps.is_blank_from(caption, result.size)
  } else {
    limit == 0 or not gaps.is_blank_from(caption, kept)
  }

  // Leaving out a blank end splits no character, tag, address or number.
  claim if fits {
    is_stop(caption, roles, result.size)
      and not tags.splits_a_tag(caption, result.size)
      and not addresses.splits_an_address(caption, result.size)
      and not numbers.splits_a_number(caption, result.size)
  }

  // Nor does any other cut, and the ellipsis joins nothing.
  claim if not fits and limit > 0 {
    starts_character(caption, roles, kept)
      and not tags.splits_a_tag(caption, kept)
      and not addresses.splits_an_address(caption, kept)
      and not numbers.splits_a_number(caption, kept)
      and starts_character(result, roles, kept)
  }

  // It points nowhere new: each address in it is one of the caption's, and ends where that does.
  claim addresses.are_all_in(result, caption)

  // It misquotes no number: each one in it is one of the caption's, and ends where that does.
  claim numbers.are_all_in(result, caption)

  // It's the best cut, less the punctuation before that.
  claim if not fits and limit > 0 { punctuation.is_left_of_best(caption, roles, limit - 1, kept) }

  // Dropping punctuation only shortens it, and takes nothing else that's visible.
  claim if not fits and limit > 0 { punctuation.loses_no_word(caption, roles, limit - 1, kept) }

  claim never panics
  claim terminates

  if caption.size <= limit { return caption }

  proof cut_spec.counts_grow(caption, roles, 0, caption.size)
  if limit == 0 { return "" }

  Shortened { kept: end, has_more } = shortening.for_preview(caption, limit, joins)
  if not has_more {
    proof blank_ends.is_harmless(caption, roles, end, caption[..end])
    return caption[..end]
  }

  shown = "{caption[..end]}{ellipsis.char}"

  // What's left without the punctuation is an allowed cut too.
  proof punctuation.leaves_allowed_cut(caption, roles, limit - 1, end)
  proof cut_spec.is_harmless(caption, roles, limit - 1, end, shown)
  proof blank_ends.cut_hides_more(caption, roles, limit - 1, end)
  proof addresses.makes_no_new_one(caption, end, shown)
  proof numbers.makes_no_new_one(caption, end, shown)
  shown
}

// Folds a caption into at most `limit` visible characters and `max_lines` lines. Only line breaks
// start a line, so wrapping isn't counted.
//
// A caption that fits is unchanged, and one that fits without its blank end just loses that. Any
// other is cut by a preview's rules, and followed by `ending`. That has to be empty or begin with
// `…` or a space, and has to fit on one line within the limit. Punctuation is only dropped before
// an ending that begins with `…`, and doesn't count as kept.
pub fn fold(
  caption: Str,
  limit: Size,
  max_lines: Size,
  ending: Str,
  joins: JoinTable = standard_joins,
) -> Folded fails FoldError {
  spec roles = roles_of(joins)

  // It's refused for the first reason that applies, and for no other.
  claim if max_lines == 0 {
    fails :no_lines
  } else if not fold_spec.stands_apart(ending) {
    fails :ending_begins_wrongly
  } else if lines.line_count(ending) > 1 {
    fails :ending_has_line_break
  } else if character_count(ending, roles) > limit {
    fails :ending_too_long
  } else {
    succeeds
  }

  // It never exceeds either limit, ending included.
  claim if succeeds {
    character_count(result.text, roles) <= limit and lines.line_count(result.text) <= max_lines
  }

  // It's the caption's own beginning, of the size that it reports, and the ending if there's more.
  claim if succeeds {
    result.kept <= caption.size
      and result.text == caption.bytes[..result.kept] + if result.has_more { ending } else { "" }
  }

  // It splits no character, tag, address or number, and the ending joins nothing.
  claim if succeeds {
    is_stop(caption, roles, result.kept)
      and not tags.splits_a_tag(caption, result.kept)
      and not addresses.splits_an_address(caption, result.kept)
      and not numbers.splits_a_number(caption, result.kept)
      and is_stop(result.text, roles, result.kept)
  }

  // There's more exactly when what's left out isn't all spaces and invisible code points.
  claim if succeeds {
    result.has_more == not gaps.is_blank_from(caption, result.kept)
  }

  // It's the whole caption if that fits, or else all but its blank end, or else the best cut, less
  // its punctuation if the ending begins with an ellipsis.
  spec wanted = fold_spec.Fold { caption, roles, limit, max_lines }
  claim if succeeds { wanted.is_right(ending, result.kept, result.has_more) }

  // Dropping punctuation only shortens it, and takes nothing else that's visible. If nothing is
  // hidden, no punctuation is lost.
  claim if succeeds {
    if result.has_more {
      punctuation.loses_no_word(caption, roles, wanted.room(ending), result.kept)
    } else {
      not punctuation.has_droppable(caption, result.kept, caption.size)
    }
  }

  claim never panics
  claim terminates

  Shortened { kept, has_more } = shortening.for_fold(caption, limit, max_lines, ending, joins)
  added = if has_more { ending } else { "" }

  // Interpolation would allocate twice, since it doesn't know the ending's size.
  var text = ""
  text.reserve(kept + added.size)
  text.add(caption[..kept])
  text.add(added)
  proof wanted.loses_no_word(ending, kept, has_more)
  proof wanted.is_harmless(ending, kept, has_more, text)
  Folded { text, kept, has_more }
}
