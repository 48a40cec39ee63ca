// Decides whether a fold is refused, which never depends on its caption.

import ./character_spec { character_count }
import ./code_map { CodeMap }
import ./ellipsis
import ./fold_spec
import ./join_table { JoinTable, roles_of }
import ./lines
import ./scan

// Why a fold was refused. Where several of these apply, it's the first.
pub type FoldError = no_lines | ending_begins_wrongly | ending_has_line_break | ending_too_long

FoldError is Shown {
  fn text(self) -> Text {
    match self {
      :no_lines => "the limit on lines is 0"
      :ending_begins_wrongly => "the ending begins with neither an ellipsis nor a space"
      :ending_has_line_break => "the ending holds a line break"
      :ending_too_long => "the ending is longer than the limit"
    }
  }
}

// Returns why a fold should be refused, if it should.
pub spec fn reason_to_refuse(
  limit: Int,
  max_lines: Int,
  ending: Str,
  roles: CodeMap,
) -> FoldError? {
  if max_lines == 0 { return :no_lines }
  if not fold_spec.stands_apart(ending) { return :ending_begins_wrongly }
  if lines.line_count(ending) > 1 { return :ending_has_line_break }
  if character_count(ending, roles) > limit { :ending_too_long } else { none }
}

pub inline fn refusal(limit: Size, max_lines: Size, ending: Str, joins: JoinTable) -> FoldError? {
  claim result == reason_to_refuse(limit, max_lines, ending, roles_of(joins))

  if max_lines == 0 { return :no_lines }
  if not (ending.is_empty() or ending.starts_with(ellipsis.text) or ending.starts_with(" ")) {
    return :ending_begins_wrongly
  }

  if lines.end_of(ending, 1, ending.size) is not none { return :ending_has_line_break }
  if ending.size > limit and scan.count(ending, joins) > limit { :ending_too_long } else { none }
}
