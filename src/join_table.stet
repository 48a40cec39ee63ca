// A table that gives each code point its role, straight from its UTF-8 bytes.

import ./join_filter { JoinFilter }
import ./rules { Role }

// Each role has a node of its own, and the root comes after those.
const wide_node = 256
const root = Role.all.size * wide_node

// The other nodes only need links for the continuation bytes.
const first_continuation = 0x80
const narrow_node = 64

pub const ellipsis: Char = '…'

// Gives a role to the code points from `first` to `last`, inclusive.
pub data Entry { first: Char, last: Char, role: Role }

// Why a table was refused. Each case holds the position of the entry at fault.
pub type TableError = backwards(Size) | covers_ascii(Size) | covers_ellipsis(Size)

TableError is Shown {
  fn text(self) -> Text {
    match self {
      :backwards(i) => "entry {i} ends before it begins"
      :covers_ascii(i) => "entry {i} covers ASCII, whose roles are fixed"
      :covers_ellipsis(i) => "entry {i} covers the ellipsis, whose role is fixed"
    }
  }
}

// `links` is a trie, in which a byte leads from `node` to `links[node + byte]`. A code point's
// bytes lead to the node of its role, and from there every byte leads back to that node. So a
// lookup can always follow four bytes, with no decoding and no branch on the code point's size.
pub type JoinTable { links: List<u32>, filter: JoinFilter }

// Builds a table. The entries can be in any order, and where they overlap the later one wins.
pub fn JoinTable.new(entries: [Entry]) -> JoinTable fails TableError {
  var joins = JoinTable { links: [], filter: JoinFilter.new() }
  for role in Role.all { joins.links.grow_by(wide_node, node_of(role)) }
  joins.links.grow_by(wide_node, node_of(:plain))
  for code in 0..128 { joins.links[root + code] = node_of(ascii_role(code)) }

  for index, entry in entries {
    check_entry(entry, index)
    for code in u32(Int(entry.first))..=u32(Int(entry.last)) {
      // The surrogates in the middle of a range aren't characters.
      if Char.of(code) is some(char) { joins.set_role(char, entry.role) }
    }
  }

  joins
}

fn node_of(role: Role) -> u32 { u32(Int(role) * wide_node) }

table ascii_role(code: Int) -> Role {
  0x0a        => :line_feed
  0x0d        => :carriage_return
  0x20..=0x7e => :plain
  else        => :control
}

// ASCII is skipped without a look at the table, and a preview counts its ellipsis as one character,
// so another role for either would give wrong answers.
fn check_entry(entry: Entry, index: Size) fails TableError {
  if entry.first > entry.last { fail :backwards(index) }
  if Int(entry.first) < 128 { fail :covers_ascii(index) }
  if entry.first <= ellipsis <= entry.last { fail :covers_ellipsis(index) }
}

fn JoinTable.set_role(edit self, char: Char, role: Role) {
  bytes = utf8_of(char)
  var link = root + Int(bytes[0])
  for byte in bytes[1..char.utf8_size()] {
    if @links[link] == node_of(:plain) {
      @links[link] = u32(@links.size - first_continuation)
      @links.grow_by(narrow_node, node_of(:plain))
    }

    link = Int(@links[link]) + Int(byte)
  }

  @links[link] = node_of(role)
  if rules.is_active(role) { @filter.add(bytes[..char.utf8_size()]) }
}

// Returns a character's bytes, and zeros after them.
fn utf8_of(char: Char) -> [u8; 4] {
  code = Int(char)
  match char.utf8_size() {
    1 => [u8(code), 0, 0, 0]
    2 => [u8(0xc0 | (code >> 6)), continuation(code), 0, 0]
    3 => [u8(0xe0 | (code >> 12)), continuation(code >> 6), continuation(code), 0]
    else => {
      lead = u8(0xf0 | (code >> 18))
      [lead, continuation(code >> 12), continuation(code >> 6), continuation(code)]
    }
  }
}

fn continuation(bits: Int) -> u8 { u8(first_continuation | (bits & 63)) }

pub fn JoinTable.role(self, char: Char) -> Role { Role.all[role_index(self, utf8_of(char))] }

// Returns the position in `Role.all` of the role of the code point that `bytes` begins with.
pub inline fn role_index(joins: JoinTable, bytes: [u8]) -> Size {
  require bytes.size == 4

  var node = root
  for k in 0..4 { node = Int(joins.links[node + Int(bytes[k])]) }
  node >> 8
}

// Returns a bit for each code point that starts in the block and may be active.
pub inline fn suspects(joins: JoinTable, window: [u8]) -> u64 {
  require window.size == join_filter.window_size

  joins.filter.suspects(window)
}
