import captions { preview }

fn shown(caption: Str, limit: Size) -> Text { preview(caption, limit) }

test shown {
  "Good night\n", 9       => "Good…"
  "Good night\n", 10      => "Good night"
  "Good night\n", 11      => "Good night\n"
  "Good night.\n\n", 11   => "Good night."
  "Good night.\n\n", 12   => "Good night."
  "Good night.\n\n", 13   => "Good night.\n\n"
  "Good night\n\nx", 12   => "Good night…"
  "\u{2800}".repeat(5), 3 => ""
  "\u{2800}".repeat(5), 0 => ""
}

fn after_whole(caption: Str, limit: Size) -> Text { preview(caption, limit) }

// A blank end starts inside neither a tag nor a character. The Hangul filler is a letter that shows
// nothing.
test after_whole {
  "Hi #ab\u{3164}\n", 7 => "Hi #ab\u{3164}"
  "Hi #ab\u{3164}\n", 6 => "Hi…"
  "Hi ab\u{3164}\n", 6  => "Hi ab"
  "Hi ❤\u{fe0f} \n", 4  => "Hi ❤\u{fe0f}"
  "Hi\u{600} \n", 3     => "Hi\u{600} "
}
