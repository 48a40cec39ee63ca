// Checks that the tests of previews and folds share.

import captions { JoinTable, fold, preview, standard_joins }
import ./plain_fold
import ./plain_preview

pub fn expect_plain_preview(caption: Str, limit: Size, joins: JoinTable = standard_joins) {
  expect preview(caption, limit, joins) == plain_preview.preview(caption, limit, joins)
}

pub fn expect_plain_fold(
  caption: Str,
  limit: Size,
  max_lines: Size,
  ending: Str,
  joins: JoinTable = standard_joins,
) {
  expect fold(caption, limit, max_lines, ending, joins)
    == plain_fold.fold(caption, limit, max_lines, ending, joins)
}
