// Helpers and checks that the tests of previews and folds share.

import captions { JoinTable, fold, length, preview, standard_joins }
import ./plain_fold
import ./plain_preview

// Returns the text, the bytes that it keeps, and whether anything is hidden.
pub fn folded(
  caption: Str,
  limit: Size,
  max_lines: Size,
  ending: Str = "… more",
) -> (Text, Int, Bool) {
  result = fold(caption, limit, max_lines, ending)
  (result.text, result.kept, result.has_more)
}

pub fn expect_plain_preview(caption: Str, limit: Size, joins: JoinTable = standard_joins) {
  expect preview(caption, limit, joins) == plain_preview.preview(caption, limit, joins)
}

pub fn expect_plain_fold(
  caption: Str,
  limit: Size,
  max_lines: Size,
  ending: Str,
  joins: JoinTable = standard_joins,
) {
  expect fold(caption, limit, max_lines, ending, joins)
    == plain_fold.fold(caption, limit, max_lines, ending, joins)
}

pub fn expect_whole_or_left_out(word: Str) {
  caption = "Hi {word} there"
  for limit in 3..=length(word) + 3 { expect preview(caption, limit) == "Hi…" }
  expect preview(caption, length(word) + 4) == "Hi {word}…"
}
