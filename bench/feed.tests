fn percent(feed: [Text], has: fn(Str) -> Bool) -> Int {
  100 * feed.count(text => has(text)) / feed.size
}

test "the feed has the mix that it's meant to" {
  feed = make(3000)
  expect Set.of(feed).size == 3000
  expect feed.all(text => unicode.grapheme_count(text) <= 2200)
  expect 30 <= percent(feed, text => unicode.grapheme_count(text) < 40) <= 36
  expect 4 <= percent(feed, text => unicode.grapheme_count(text) > 300) <= 6
  expect 45 <= percent(feed, text => text.has('#') or text.has('@')) <= 55
  expect 50 < percent(feed, text => emoji.words().any(one => text.contains(one)))
}
