#!/bin/sh
# Adds the package to a new program, as a user would. Unlike the other tests, that program is built,
# so it runs the processor's real vector instructions.
set -eu

package=$(pwd)
folder=$(mktemp -d)
trap 'rm -rf "$folder"' EXIT
cd "$folder"
stet new . tool empty
rm -f src/main.tests
stet add "$package" photos/captions

cat > src/main.stet <<'END'
import photos/captions
import unicode

const words = [
  "golden",
  "cafe\u{301}",
  "👨\u{200d}👩\u{200d}👧",
  "🇯🇵🇫🇷",
  "नमस्ते",
  "\u{1112}\u{1161}\u{11ab}",
  "\r\n",
]

// Each word is tried alone, in a caption of megabytes, and then all of them together.
fn main() -> u8 {
  for word in words.map(word => "{word}") + [words.join(" ")] {
    body = "{word} ".repeat(300_000) + "end"
    caption = "{body} #sunset"
    count = unicode.grapheme_count(caption)
    if captions.length(caption) != count
        or captions.cursor_stops(caption).size != count + 1
        or captions.preview(caption, count) != caption
        or captions.preview(caption, count - 1) != "{body}…"
        or captions.fold(caption, count - 1, count, "… more").text != "{body}… more" {
      Log.line("a caption of {word} got a wrong answer")
      return 1
    }
  }

  // This only turns out to be an address megabytes past the limit.
  if captions.preview("Prints: {"a/".repeat(2_000_000)}t.co", 125) != "Prints…" {
    Log.line("a long address was cut")
    return 1
  }

  number = "1,".repeat(2_000_000) + "1"
  if captions.preview("Price {number}", number.size) != "Price…" {
    Log.line("a long number was cut")
    return 1
  }

  for line_break in ["\n", "\r", "\r\n", "\u{b}", "\u{c}", "\u{85}", "\u{2028}", "\u{2029}"] {
    lines = 1_000_000
    body = "it’s{line_break}".repeat(lines - 1) + "end"
    caption = body + line_break.repeat(lines)
    if captions.fold(caption, caption.size, lines, "… more").text != body
        or captions.fold("{caption}.", caption.size, lines, "… more").text != "{body}… more" {
      Log.line("a million lines were folded wrongly")
      return 1
    }

    if captions.preview(caption, captions.length(body)) != body {
      Log.line("a preview lost more than its blank end")
      return 1
    }
  }

  padded = "Sunday" + ".\n".repeat(2_000_000) + "#sunset"
  if captions.preview(padded, padded.size - 1) != "Sunday…"
      or captions.fold(padded, padded.size, 2_000_000, "… more").text != "Sunday… more" {
    Log.line("megabytes of punctuation weren't dropped")
    return 1
  }

  0
}
END

# A `proved require` on a `pub` function would make every user prove the package's claims again.
report=$(stet prove 2>&1) || { echo "$report"; exit 1; }
if echo "$report" | grep '^Proved'; then
  echo "A user has to prove the package's claims. Make the function that needs them internal."
  exit 1
fi

stet build -o program
./program

# Most processors have no AVX-512, and run other instructions.
stet build --no-avx512 -o program
./program
