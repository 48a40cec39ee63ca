// A plain version of `cursor_stops`, which examines every code point and looks back for whatever a
// rule needs. It's written from the rules of UAX 29, and shares only the table of roles with the
// real code.

import captions { JoinTable, Role }

pub fn cursor_stops(caption: Str, joins: JoinTable) -> List<Size> {
  chars = caption.char_list()
  roles = chars.map(char => joins.role(char))
  var stops = List<Size>(), at: Size = 0
  for i, char in chars {
    if i == 0 or not is_joined(roles[..i], roles[i]) { stops.push(at) }
    at += char.utf8_size()
  }

  stops + [caption.size]
}

fn is_joined(before: [Role], next: Role) -> Bool {
  last = before[before.size - 1]
  if last is :carriage_return and next is :line_feed { return true }
  if is_control(last) or is_control(next) { return false }
  if is_extender(next) or next is :joiner | :spacing_mark or last is :prefix { return true }

  match next {
    :hangul_lead | :hangul_open_syllable | :hangul_closed_syllable => last is :hangul_lead
    :hangul_vowel => last is :hangul_lead | :hangul_vowel | :hangul_open_syllable
    :hangul_tail => {
      last is :hangul_vowel | :hangul_tail | :hangul_open_syllable | :hangul_closed_syllable
    }
    :flag_letter => run_at_end(before, role => role is :flag_letter) % 2 == 1
    :pictograph => {
      marks = run_at_end(before[..before.size - 1], is_extender)
      last is :joiner and before.get(before.size - marks - 2) == :pictograph
    }
    :consonant => {
      marks = run_at_end(before, role => role is :mark | :modifier | :joiner | :linker)
      before.last_items(marks).has(:linker) and before.get(before.size - marks - 1) == :consonant
    }
    else => false
  }
}

fn is_control(role: Role) -> Bool { role is :control | :carriage_return | :line_feed }

fn is_extender(role: Role) -> Bool { role is :mark | :modifier | :linker | :non_joiner }

fn run_at_end(roles: [Role], matches: fn(Role) -> Bool) -> Int {
  roles.size - 1 - (roles.find_last_where(role => not matches(role)) else -1)
}
