// Times what a photo service does with its feed: every caption is counted and given a preview of
// 125 characters, one in four also gets a preview of 40, and one in ten has its stops listed.
// A fold is timed by itself.
//
// It prints checksums of the answers, and logs the best pass of the whole load and of each call.
// An argument sets the number of captions, as for a feed that fits in the processor's cache.

import captions
import ./feed

const default_feed_size = 1_000_000

// Each part goes through the feed until it has handled this many captions.
table Part       | total: Int {
  load           | 20_000_000
  length         | 5_000_000
  preview_of_125 | 5_000_000
  preview_of_40  | 5_000_000
  cursor_stops   | 5_000_000
  fold_of_125    | 5_000_000
}

fn serve(texts: [Text]) -> Int {
  var checksum = 0
  for i, caption in texts {
    checksum += captions.length(caption) + captions.preview(caption, 125).size
    if i % 4 == 0 { checksum += captions.preview(caption, 40).size }
    if i % 10 == 0 { checksum += middle_stop(caption) }
  }

  checksum
}

fn middle_stop(caption: Str) -> Int {
  stops = captions.cursor_stops(caption)
  stops[stops.size / 2]
}

fn run(part: Part, texts: [Text]) -> Int {
  match part {
    :load => serve(texts)
    :length => texts.sum(text => captions.length(text))
    :preview_of_125 => texts.sum(text => captions.preview(text, 125).size)
    :preview_of_40 => texts.sum(text => captions.preview(text, 40).size)
    :cursor_stops => texts.sum(text => middle_stop(text))
    :fold_of_125 => texts.sum(text => captions.fold(text, 125, 2, "… more").text.size)
  }
}

fn main() {
  texts = feed.make(max(Env.args().first()?.to_int() else default_feed_size, 1))
  for part in Part.all {
    var best = 24h, checksum = 0
    for _ in 0..part.total by texts.size {
      start = Clock.monotonic()
      checksum += run(part, texts)
      best = min(best, Clock.monotonic() - start)
    }

    Console.print("{part}: checksum {checksum}")
    Log.line(
      "{part}: {(best.float_seconds() * 1e10 / F64(texts.size)).round() / 10.0} ns a caption"
    )
  }
}
