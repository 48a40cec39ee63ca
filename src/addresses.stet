// Recognizes web and e-mail addresses, and accounts on other servers. Text can't always show what's
// one, so this takes in whatever may be. They're all ASCII, so a caller's table doesn't change
// them.

part proofs/addresses

// Says whether a cut at byte `at` would leave part of any address.
pub spec fn splits_an_address(caption: Str, at: Int) -> Bool {
  any start in 0..at {
    any end in at + 1..caption.size + 1 { is_address(caption, start, end) }
  }
}

// Says whether each address in a preview is one in the caption, with the same start and end.
pub spec fn are_all_in(shown: Str, caption: Str) -> Bool {
  every start in 0..shown.size {
    every end in 0..shown.size + 1 {
      if is_address(shown, start, end) { is_address(caption, start, end) }
    }
  }
}

// Says whether the bytes from `start` up to `end` are a whole run, with a domain's dot in it.
spec fn is_address(caption: Str, start: Int, end: Int) -> Bool {
  (every at in start..end { is_in_run(caption, at) })
    and not is_in_run(caption, start - 1)
    and not is_in_run(caption, end)
    and any at in start..end { is_domain_dot(caption, at) }
}

spec fn is_in_run(caption: Str, at: Int) -> Bool {
  0 <= at < caption.size and caption[at] is '!'..='~'
}

// Says whether byte `at` is a dot that follows a letter or a digit, and has two letters after it.
spec fn is_domain_dot(caption: Str, at: Int) -> Bool {
  0 < at < caption.size - 2
    and caption[at - 1] is 'a'..='z' | 'A'..='Z' | '0'..='9'
    and caption[at] == '.'
    and caption[at + 1] is 'a'..='z' | 'A'..='Z'
    and caption[at + 2] is 'a'..='z' | 'A'..='Z'
}

const run_bytes = ascii_set_where(byte => byte is '!'..='~')

// Returns where an address starts, if cutting the caption at byte `at` would leave part of it.
pub fn start_around(caption: Str, at: Size) -> Size? {
  require 0 < at < caption.size

  claim if result is some(start) {
    start < at and every later in start + 1..at + 1 { splits_an_address(caption, later) }
  } else {
    not splits_an_address(caption, at)
  }

  bytes = caption.bytes
  if not (run_bytes.has(bytes[at - 1]) and run_bytes.has(bytes[at])) { return none }

  var start = at
  while start > 0 and run_bytes.has(bytes[start - 1]) {
    invariant start <= at and every i in start..at { is_in_run(caption, i) }
    decreases start

    start -= 1
  }

  end = bytes.skip(at, run_bytes)
  for dot in start + 1..end - 2 {
    if bytes[dot] == '.'
        and (bytes[dot - 1].is_letter() or bytes[dot - 1].is_digit())
        and bytes[dot + 1].is_letter()
        and bytes[dot + 2].is_letter() {
      prove is_address(caption, start, end)
      return start
    }
  }

  none
}

// Returns where an address ends, if cutting the caption at byte `at` would leave part of it.
pub fn end_around(caption: Str, at: Size) -> Size? {
  require 0 < at < caption.size

  claim if result is some(end) {
    at < end <= caption.size and every inside in at..end { splits_an_address(caption, inside) }
  } else {
    not splits_an_address(caption, at)
  }

  if start_around(caption, at) is none { none } else { caption.bytes.skip(at, run_bytes) }
}
