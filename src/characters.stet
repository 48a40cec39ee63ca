// What a visible character is, for claims to use. None of this is compiled.

import ./code_map { CodeMap, code_count }
import ./rules { Role }

// Says whether a map holds positions in `Role.all`, with the fixed roles of ASCII and the ellipsis.
pub spec fn is_role_map(roles: CodeMap) -> Bool {
  (every code in 0..code_count { roles.get(code) < Role.all.size })
    and (every code in 0..128 { role_of(roles, code) == role_of_ascii(code) })
    and role_of(roles, Int('…')) is :plain
}

pub spec fn role_of(roles: CodeMap, code: Int) -> Role {
  if 0 <= code < code_count { Role.all.get(roles.get(code)) else :plain } else { :plain }
}

pub spec fn role_of_ascii(code: Int) -> Role {
  if code == '\r' { return :carriage_return }
  if code == '\n' { return :line_feed }
  if code < ' ' or code == 0x7f { :control } else { :plain }
}
