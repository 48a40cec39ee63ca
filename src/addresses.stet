// Recognizes web and e-mail addresses, and accounts on other servers. Text can't always show what's
// one, so this takes in whatever may be. They're all ASCII, so a caller's table doesn't change
// them.

// Says whether a cut at byte `at` would leave part of any address.
pub spec fn splits_an_address(caption: Str, at: Int) -> Bool {
  any start in 0..at {
    any end in at + 1..caption.size + 1 { is_address(caption, start, end) }
  }
}

// Says whether the bytes from `start` up to `end` are a whole run, with a domain's dot in it.
pub spec fn is_address(caption: Str, start: Int, end: Int) -> Bool {
  (every at in start..end { is_in_run(caption, at) })
    and not is_in_run(caption, start - 1)
    and not is_in_run(caption, end)
    and any at in start..end { is_domain_dot(caption, at) }
}

spec fn is_in_run(caption: Str, at: Int) -> Bool {
  0 <= at < caption.size and caption[at] is '!'..='~'
}

// Says whether byte `at` is a dot that follows a letter or a digit, and has two letters after it.
spec fn is_domain_dot(caption: Str, at: Int) -> Bool {
  0 < at < caption.size - 2
    and caption[at - 1] is 'a'..='z' | 'A'..='Z' | '0'..='9'
    and caption[at] == '.'
    and caption[at + 1] is 'a'..='z' | 'A'..='Z'
    and caption[at + 2] is 'a'..='z' | 'A'..='Z'
}
