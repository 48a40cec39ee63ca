// Shows each caption's length, its visible characters and a few previews. It uses the captions on
// the command line, or its own if there are none.

import captions

const examples: List<Text> = ["Café with 👨‍👩‍👧‍👦 in 🇫🇷 #goldenhour", "Shot by @ann.lee 👍🏽"]

fn show(caption: Str) {
  Console.print("{caption}")
  Console.print("  {captions.length(caption)} characters in {caption.size} bytes")

  stops = captions.cursor_stops(caption)
  characters = List.filled_by(stops.size - 1, i => caption[stops[i]..stops[i + 1]])
  Console.print("  |{characters.join("|")}|")

  for limit in [24, 14, 6] {
    Console.print("  within {limit}: {captions.preview(caption, limit)}")
  }
}

fn main() {
  given = Env.args()
  if given.is_empty() {
    for caption in examples { show(caption) }
  }

  for caption in given { show(caption) }
}
