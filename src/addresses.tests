// Returns what's left after the address that a cut between the two texts would split.
fn after_address(before: Str, after: Str) -> Text? {
  caption = before + after
  caption[try end_around(caption, before.size)..]
}

test after_address {
  "t", ".co/a ok"  => " ok"
  "t.co", "..."    => ""
  "t.co", ".。"    => "。"
  "t.co", "。"     => none
  "Wait", "... ok" => none
}
