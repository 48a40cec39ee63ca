// A table that gives each code point its role.

import ./character_spec { Block, is_role_map, role_of }
import ./code_map { Code, CodeMap, Span, code_count, merged }
import ./ellipsis
import ./emoji { EmojiSieves }
import ./join_filter { JoinFilter }
import ./rules { Role }

// Gives a role to the code points from `first` to `last`, inclusive.
pub data Entry { first: Char, last: Char, role: Role }

// Why a table was refused. Each case holds the position of the entry at fault.
pub type TableError = backwards(Size) | covers_ascii(Size) | covers_ellipsis(Size)

TableError is Shown {
  fn text(self) -> Text {
    match self {
      :backwards(i) => "entry {i} ends before it begins"
      :covers_ascii(i) => "entry {i} covers ASCII, whose roles are fixed"
      :covers_ellipsis(i) => "entry {i} covers the ellipsis, whose role is fixed"
    }
  }
}

// `roles` holds positions in `Role.all`, whose first is `:plain`. Having a proof-only field also
// lets a constant table rest on the proof of `new`. Without one, the prover would try to check
// these claims on the constant's bytes, and give up.
pub type JoinTable {
  roles: CodeMap,
  filter: JoinFilter,
  emoji: EmojiSieves,
  entries: ProofOnly<List<Entry>>,
}
  claim is_role_map(@roles), has_listed_roles(@roles, @entries)
  claim @filter.fits(@roles), @emoji.fits(@roles)

spec fn has_listed_roles(roles: CodeMap, entries: [Entry]) -> Bool {
  opaque

  every code in 128..code_count { role_of(roles, code) == listed_role(entries, code) }
}

// Builds a table. The entries can be in any order, and where they overlap the later one wins.
pub fn JoinTable.new(entries: [Entry]) -> JoinTable fails TableError {
  claim fails == entries.any(
    entry => entry.first > entry.last or Int(entry.first) < 128 or entry.first <= '…' <= entry.last
  )
  claim if succeeds {
    every char: Char {
      if Int(char) >= 128 { result.role(char) == listed_role(entries, Int(char)) }
    }
  }

  claim never panics
  claim terminates

  var spans = List.filled_by(128, code => span_of(code, code, ascii_role(code)))

  for index, entry in entries {
    invariant every e in entries[..index] {
      128 <= Int(e.first) <= Int(e.last) and not e.first <= '…' <= e.last
    }

    invariant listed_role(entries[..index], 0x2026) is :plain
    invariant every code in 0..code_count {
      merged(spans, code, later) == Int(
        if code < 128 {
          character_spec.role_of_ascii(code)
        } else {
          listed_role(entries[..index], code)
        }
      )
    }

    check_entry(entry, index)
    spans.push(span_of(Int(entry.first), Int(entry.last), entry.role))
  }

  roles = CodeMap.new(spans, later)
  JoinTable {
    filter: JoinFilter.new(roles),
    emoji: EmojiSieves.new(roles),
    roles,
    entries: proof_only(entries),
  }
}

// Returns the role that the last entry to cover a code point gives it.
pub spec fn listed_role(entries: [Entry], code: Int) -> Role {
  entry = entries.last() else return :plain
  if Int(entry.first) <= code <= Int(entry.last) {
    entry.role
  } else {
    listed_role(entries[..entries.size - 1], code)
  }
}

fn later(_so_far: u8, value: u8) -> u8 { value }

fn span_of(first: Code, last: Code, role: Role) -> Span {
  Span { first, last, value: u8(Int(role)) }
}

table ascii_role(code: Int) -> Role {
  0x0a        => :line_feed
  0x0d        => :carriage_return
  0x20..=0x7e => :plain
  else        => :control
}

// ASCII is skipped without a look at the table, and a preview counts its ellipsis as one character,
// so another role for either would give wrong answers.
fn check_entry(entry: Entry, index: Size) fails TableError {
  if entry.first > entry.last { fail :backwards(index) }
  if Int(entry.first) < 128 { fail :covers_ascii(index) }
  if entry.first <= ellipsis.char <= entry.last { fail :covers_ellipsis(index) }
}

pub fn JoinTable.role(self, char: Char) -> Role {
  claim result == role_of(@roles, Int(char))

  rules.role_numbered(role_index(self, Int(char)))
}

// Returns the position of a code point's role in `Role.all`.
pub inline fn role_index(joins: JoinTable, code: Size) -> u8 { joins.roles.get(code) }

// These aren't methods or public fields, which the package's callers could reach.
pub inline fn roles_of(joins: JoinTable) -> read CodeMap { joins.roles }
pub inline fn filter_of(joins: JoinTable) -> read JoinFilter { joins.filter }
pub inline fn emoji_of(joins: JoinTable) -> read EmojiSieves { joins.emoji }

pub inline fn block_at(caption: Str, at: Size, joins: JoinTable) -> ProofOnly<Block> {
  proof_only(Block { caption, roles: joins.roles, at })
}
