// A table that gives each code point its role, in two array reads.

import ./rules { Role }

const page_size = 64
const page_count = 0x110000 / page_size

pub const ellipsis: Char = '…'

// Gives a role to the code points from `first` to `last`, inclusive.
pub data Entry { first: Char, last: Char, role: Role }

// Why a table was refused. Each case holds the position of the entry at fault.
pub type TableError = backwards(Size) | covers_ascii(Size) | covers_ellipsis(Size)

TableError is Shown {
  fn text(self) -> Text {
    match self {
      :backwards(i) => "entry {i} ends before it begins"
      :covers_ascii(i) => "entry {i} covers ASCII, whose roles are fixed"
      :covers_ellipsis(i) => "entry {i} covers the ellipsis, whose role is fixed"
    }
  }
}

// `pages` says which page of `roles` holds each run of 64 code points. The runs that no entry
// touches all share page 0.
pub type JoinTable { pages: List<u16>, roles: List<Role> }

// Builds a table. The entries can be in any order, and where they overlap the later one wins.
pub fn JoinTable.new(entries: [Entry]) -> JoinTable fails TableError {
  var joins = JoinTable {
    pages: List.filled(page_count, u16(0)),
    roles: List.filled(page_size, Role.plain),
  }

  for code in 0..128 { joins.set_role(code, ascii_role(code)) }
  for index, entry in entries {
    check_entry(entry, index)
    for code in Int(entry.first)..=Int(entry.last) { joins.set_role(code, entry.role) }
  }

  joins
}

table ascii_role(code: Int) -> Role {
  0x0a        => :line_feed
  0x0d        => :carriage_return
  0x20..=0x7e => :plain
  else        => :control
}

// ASCII is skipped without a look at the table, and a preview counts its ellipsis as one character,
// so another role for either would give wrong answers.
fn check_entry(entry: Entry, index: Size) fails TableError {
  if entry.first > entry.last { fail :backwards(index) }
  if Int(entry.first) < 128 { fail :covers_ascii(index) }
  if entry.first <= ellipsis <= entry.last { fail :covers_ellipsis(index) }
}

fn JoinTable.set_role(edit self, code: Int, role: Role) {
  if @pages[code / page_size] == 0 {
    @pages[code / page_size] = u16(@roles.size / page_size)
    @roles.grow_by(page_size, :plain)
  }

  @roles[Int(@pages[code / page_size]) * page_size + code % page_size] = role
}

pub fn JoinTable.role(self, char: Char) -> Role {
  @roles[Int(@pages[Int(char) / page_size]) * page_size + Int(char) % page_size]
}
