// A table that gives each code point its role.

import ./code_map { CodeMap, Span }
import ./emoji { EmojiSieves }
import ./join_filter { JoinFilter }
import ./rules { Role }

pub const ellipsis: Char = '…'

// Gives a role to the code points from `first` to `last`, inclusive.
pub data Entry { first: Char, last: Char, role: Role }

// Why a table was refused. Each case holds the position of the entry at fault.
pub type TableError = backwards(Size) | covers_ascii(Size) | covers_ellipsis(Size)

TableError is Shown {
  fn text(self) -> Text {
    match self {
      :backwards(i) => "entry {i} ends before it begins"
      :covers_ascii(i) => "entry {i} covers ASCII, whose roles are fixed"
      :covers_ellipsis(i) => "entry {i} covers the ellipsis, whose role is fixed"
    }
  }
}

// `roles` holds positions in `Role.all`, whose first is `:plain`.
pub type JoinTable { roles: CodeMap, filter: JoinFilter, emoji: EmojiSieves }

// Builds a table. The entries can be in any order, and where they overlap the later one wins.
pub fn JoinTable.new(entries: [Entry]) -> JoinTable fails TableError {
  var spans = List.filled_by(128, code => span_of(code, code, ascii_role(code)))
  for index, entry in entries {
    check_entry(entry, index)
    spans.push(span_of(Int(entry.first), Int(entry.last), entry.role))
  }

  roles = CodeMap.new(spans, (_, later) => later)
  JoinTable { filter: JoinFilter.new(roles), emoji: EmojiSieves.new(roles), roles }
}

fn span_of(first: Int, last: Int, role: Role) -> Span { Span { first, last, value: u8(Int(role)) } }

table ascii_role(code: Int) -> Role {
  0x0a        => :line_feed
  0x0d        => :carriage_return
  0x20..=0x7e => :plain
  else        => :control
}

// ASCII is skipped without a look at the table, and a preview counts its ellipsis as one character,
// so another role for either would give wrong answers.
fn check_entry(entry: Entry, index: Size) fails TableError {
  if entry.first > entry.last { fail :backwards(index) }
  if Int(entry.first) < 128 { fail :covers_ascii(index) }
  if entry.first <= ellipsis <= entry.last { fail :covers_ellipsis(index) }
}

pub fn JoinTable.role(self, char: Char) -> Role { Role.all[role_index(self, Int(char))] }

// Returns the position of a code point's role in `Role.all`.
pub inline fn role_index(joins: JoinTable, code: Size) -> u8 { joins.roles.get(code) }

// These aren't methods or public fields, which the package's callers could reach.
pub inline fn roles_of(joins: JoinTable) -> read CodeMap { joins.roles }
pub inline fn filter_of(joins: JoinTable) -> read JoinFilter { joins.filter }
pub inline fn emoji_of(joins: JoinTable) -> read EmojiSieves { joins.emoji }
