test "a bitmap answers as a list of its offsets does" (a: u64, b: u64, c: u64, gap: Bool) {
  masks = [a | 1, if gap { 0 } else { b }, ~c]
  offsets = List.filled_by(192, i => i).filter(i => (masks[i / 64] >> (i % 64)) % 2 == 1)
  for i, offset in offsets {
    expect select_from_end(masks, offsets.size - 1 - i) == offset
  }

  for at in 0..192 {
    expect has(masks, at) == offsets.has(at)
    expect last_up_to(masks, at) == offsets.last_where(offset => offset <= at)
    expect count_between(masks, at / 3, at) == offsets.count(offset => at / 3 <= offset < at)
  }
}
