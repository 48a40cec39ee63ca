# captions
Counts captions in the characters that people see, and shortens them without breaking an emoji, an accent or a hashtag. A family emoji is seven code points and 25 bytes, and counts as one.

Add it to your program with `stet add PATH_TO_THIS_FOLDER photos/captions`.

```stet
import photos/captions

fn main() {
  caption = "Café with 👨‍👩‍👧‍👦 in 🇫🇷 #goldenhour"
  Console.print("{captions.length(caption)}")  // 28
  Console.print("{captions.cursor_stops("a👍🏽b")}")  // [0, 1, 9, 10]
  Console.print(captions.preview(caption, 24))  // Café with 👨‍👩‍👧‍👦 in 🇫🇷…

  // At most 125 characters, on 2 lines.
  folded = captions.fold("Sunday.\n\n#sunset", 125, 2, "… more")
  Console.print(folded.text)  // Sunday… more
  Console.print("{folded.kept} bytes kept, more to reveal: {folded.has_more}")  // 6, true
}
```

| Call | What it returns |
|-|-|
| `length(caption)` | The number of visible characters. |
| `cursor_stops(caption)` | The byte offset where each of them starts, and then the caption's end. |
| `preview(caption, limit)` | The caption if it fits, or else without its blank end if that's enough. Otherwise its beginning and `…`, in at most `limit` visible characters. |
| `fold(caption, limit, max_lines, ending)` | What a feed shows: a `text` within both limits, how many of the caption's bytes it `kept`, and whether the caption `has_more`. |

A caption is a `Str`, so it's always valid UTF-8. If you have bytes, check them with `bytes.utf8()` first. Each call takes time in proportion to the size of the caption and any ending at most, and there's no limit on those sizes.

To try your own captions, build the demo with `stet build demo/main.stet -o tmp/demo`, and run `tmp/demo "Your caption"`.

## Where a preview ends
A caption that fits is unchanged. One that only fits without its blank end is shown without it and with no ellipsis, so `Good night.` keeps its full stop when the line break after it is one character too many. The blank end is the longest run of whole characters at a caption's end that holds only spaces and invisible code points, and doesn't start inside a hashtag or a mention. Line breaks and the Braille blank are spaces.

Any other caption is cut, and gets an ellipsis:
- It ends at the last end of a word that fits. If that would waste over half of the room, it ends after the last visible character that fits.
- A word ends before a space, unless only no-break spaces lie between it and the next word. Each emoji and each Chinese or Japanese character counts as a word.
- A word also ends where a letter or a digit runs into one of those, a `#` or an `@`. Punctuation doesn't end one.
- It never ends inside a hashtag, a mention, an address or a number, and no space is left before the ellipsis, even with something invisible between them.
- It never ends after a prefix, such as the Arabic number sign, since that would join the ellipsis. Nor does a fold that hides something, even if its ending is empty.
- The Braille blank (U+2800), which creators put on empty lines, is an ordinary space here. It still counts as one character.
- If nothing can be kept, as when the caption begins with a hashtag, an address or a number that's too long, the preview is just `…`. With a limit of 0 it's empty.
- Once the cut is chosen, the punctuation before it is dropped, as the next section says.

A hashtag is `#` and a mention is `@`, or their full-width forms, followed by letters, marks, digits and underscores in any script. Either may have single hyphens inside it. A mention may have single dots too (`@ann.lee`), and a hashtag may have emoji (`#pizza🍕`). Any other symbol or punctuation ends a tag, unless a language writes it inside words. So `#LGBTQ+` can be cut to `#LGBTQ…`, and `#l'amour` to `#l…`. An invisible mark that's no part of a word or an emoji, such as a direction mark, ends one too.

An address is a run of the ASCII code points from `!` to `~`, taken as far as it goes each way, in which a letter or a digit is somewhere followed by a dot and two letters, in either case. That covers `https://example.com/photos`, `bit.ly/3xYzAbQ`, `ann@example.com` and `@ann@mastodon.social`. Punctuation that touches one is part of it, and a run that only looks like one, such as `(@ann.lee)`, is kept whole too. An address adds no new end of a word.

Any other code point ends the run, so an address with `ö` in it can still be cut from there on: `example.com/schön` can become `example.com/sch…`. If the `ö` comes before any such dot, as in `schön.de`, what's before it can be cut too.

A number is a run of the digits 0 to 9, taken as far as it goes each way, which may have a single `.`, `,` or `:` between two digits. That covers `1,000,000`, `1,299.99` and `10:30`. Whatever is around it, such as a currency sign or a final comma, is no part of it, so `$1,299.99` can become `$…`. A number adds no new end of a word.

**Other digits, and groups that are set apart by spaces, can still be cut:** `１２３４` can become `１２…`, and `1 000 000` can become `1 000…`.

A preview adds nothing to close a change of direction. It can keep a control that starts right-to-left text, such as U+202E, and drop the one that ends it. So isolate a preview from the text that follows it, as HTML's `<bdi>` does.

## Punctuation before an ellipsis
A caption that's cut after `the top.` is shown as `the top…`. The marks that are dropped are:
- `.`, `,`, `:`, `…`, `。` and `、`;
- the full-width `．`, `，` and `：`, and the half-width `｡` and `､`;
- the Arabic comma (U+060C), Urdu's full stop (U+06D4), the danda (U+0964) and the double danda (U+0965);
- Armenian's U+0589, Ethiopic's U+1362 and U+1363, Burmese's U+104A and U+104B, and Khmer's U+17D4.

Any others stay, such as `!`, `?`, quotes and brackets. So does `;`, in every language, since it's also how Greek's question mark is typed.

What goes is the longest run of whole characters, at the end of what's kept, that holds only those marks, spaces and invisible code points, if it has at least one mark. The room that this frees isn't filled again, even if over half is then unused. If nothing is left, the ellipsis or the ending stands alone.

The run can only start where a cut could be. So it's never inside a tag, an address or a number, and leaves no space or prefix before the ellipsis. Where it would, as when a space is joined to a prefix, the first mark after that stays. **An address keeps the ASCII punctuation that touches it,** as in `example.com.…`, since that's part of it, and a link can end in a dot.

This applies to a preview that's cut, and to a fold that hides something and whose ending begins with `…`. A fold with any other ending keeps its punctuation, and so does a caption with nothing hidden.

## What a fold shows
A line break is LF, CR, CR LF (which is one), U+000B, U+000C, U+0085, U+2028 or U+2029, whatever the table says. A text has one more line than it has line breaks, so empty lines count. **Wrapping isn't counted,** since only your app knows where a long line wraps.

A fold shows the first of these that applies:
1. A caption that's within both limits is unchanged, and nothing is hidden.
2. One that fits without its blank end is shown without it and with no ending, and nothing is hidden. The blank end is the same as a preview's.
3. Any other is cut where a preview would be in the same room, and followed by the ending. The room is the limit less the ending's length. If fewer whole characters than that come before the line break that would start one line too many, it's their number. If the ending begins with `…`, the punctuation before the cut is dropped. If nothing can be kept, the ending stands alone.

Only the last sets `has_more`. The ending is then `text[kept..]`, for you to style, and `caption[kept..]` is the rest to reveal, with any punctuation that was dropped. As with a preview, isolate what's kept from the text that follows it, which here includes the ending.

The ending can be in any language, and is counted with the same table. It can be empty, if you draw your own button. Whatever the caption is, `fold` fails with the first `FoldError` that applies:

| Case | When |
|-|-|
| `:no_lines` | `max_lines` is 0. |
| `:ending_begins_wrongly` | The ending begins with anything but `…` or U+0020, and so could run into the last word. |
| `:ending_has_line_break` | The ending holds a line break. |
| `:ending_too_long` | The ending is longer than `limit`. |

## The table
Each call takes a table as an optional last argument, which gives every code point a role: a joining mark, a modifier, a flag letter, and so on ([src/rules.stet](src/rules.stet) lists them). The default is Unicode 17's, and gives the extended grapheme clusters of UAX 29.

To match an app that sees characters differently, build a table once and pass it to each call. Where entries overlap, the later one wins.

```stet
// This app draws a skin tone as a separate swatch.
tones = captions.Entry { first: '\u{1f3fb}', last: '\u{1f3ff}', role: :plain }
joins = captions.JoinTable.new(captions.standard_entries() + [tones])
Console.print("{captions.length("👍🏽", joins)}")  // 2
```

`JoinTable.new` fails if an entry ends before it begins, or covers ASCII or the ellipsis, whose roles are fixed.

## Speed
A caption is read 64 bytes at a time. SIMD masks find where its code points start, and which of them are everyday marks such as accents and skin tones, and that settles most text. Flags, joined emoji and scripts with many marks take some more arithmetic on masks. Only what's left, such as Korean that's stored in parts, is looked up one code point at a time.

Take a feed of a million captions in eleven languages, in which each is counted and given a preview, and some get a second preview or their cursor stops. That takes 150 to 250 ns a caption, depending on how busy the machine is. To measure it, build with `stet build bench/load.stet -o tmp/load`, and run `tmp/load`. A large feed is quickest to read in the order that it was stored, since each call prefetches the memory that follows its caption.

These are nanoseconds for a caption of about 200 code points, from bench/main.stet. `unicode.grapheme_count` is Stet's own counter.

| Text | `unicode.grapheme_count` | `length` | `cursor_stops` | `preview` of 125 |
|-|-:|-:|-:|-:|
| ASCII | 150 | 25 | 90 | 35 |
| English with emoji | 410 | 30 | 70 | 40 |
| Russian | 930 | 35 | 140 | 45 |
| Japanese | 970 | 50 | 170 | 90 |
| Hindi | 1,560 | 120 | 330 | 140 |
| Mostly joined emoji | 1,750 | 220 | 310 | 120 |
| Korean stored in parts | 1,570 | 920 | 860 | 620 |

Looking for punctuation adds about 5 ns to those previews. Where nearly every word ends with a mark, dropping it adds about 25 ns to a preview or a fold.

A fold usually takes 30 to 60 ns more than a preview, which on that feed is about a third more. Where most captions are cut at a line break, it takes about twice as long, since it has to cut short ones that a preview would just copy.

All of those times are from a 2.7 GHz Xeon, and depend on AVX-512's byte shuffles. With only AVX2, the feed takes a little over three times as long, and `length` takes 4 to 10 times as long on most text.

`length` allocates nothing. `preview` and `fold` allocate only their answer, unless they have to count more than 1 KB of the caption, and then they need about a bit for each of the caption's bytes at most. The list from `cursor_stops` has room for a stop at every byte, so call `shrink_to_fit` on one that you keep.

## What's proved, and what's tested
These are proved of the SIMD code as it ships, for every caption, limit, ending and table. The claims are in [captions.stet](captions.stet).

Counting:
- `length` gives the same count as a plain version, which reads every code point in turn and applies the joining rules.
- `cursor_stops` gives the start of each of those characters, in order, and then the caption's end.

A preview:
- It never exceeds the limit, ellipsis included.
- A caption that fits is unchanged, and one that only fits without its blank end just loses that. Any other is shown as its own beginning and an ellipsis, or as nothing at a limit of 0.
- It only adds an ellipsis if what it leaves out has more than spaces and invisible code points.
- One with an ellipsis is cut at the best break, by the rules under "Where a preview ends" and in [NOTES.md](NOTES.md). It then loses just the punctuation that "Punctuation before an ellipsis" says.
- Each address or number in it is one of the caption's, whole.

A fold:
- It never exceeds either limit, ending included.
- It's the caption's own beginning, of the size that it reports, and then the ending if something is hidden.
- It reports something hidden exactly when what it leaves out has more than spaces and invisible code points.
- What it shows, and when and why it's refused, are as "What a fold shows" says.

Both a preview and a fold:
- They never split a visible character, a hashtag, a mention, an address or a number, and the ellipsis or the ending doesn't join the character before it.
- Dropping punctuation only shortens what's kept, and takes nothing but the listed marks, spaces and invisible code points. A caption with nothing hidden keeps all of its punctuation.

A table:
- `JoinTable.new` fails exactly when "The table" says it does. Otherwise each code point outside ASCII has the role of the last entry that covers it, or is plain if none does.

None of those five calls panics or runs forever, unless memory runs out. A limit has to be a `Size`, from 0 to 2^56, and your program panics at the call if it passes any other number.

**A tag, an address or a number here is only what "Where a preview ends" calls one.** Other links can still be cut so that they point somewhere else, such as `https://пример.рф` and `http://192.168.10.123/photos`.

The proofs stop at these definitions. That they say what people expect is only tested:

| The definition | Where it is | How it's tested |
|-|-|-|
| Which roles join | [src/rules.stet](src/rules.stet), as [src/character_spec.stet](src/character_spec.stet) applies it | Against a version that's written separately from UAX 29, and against Stet's `unicode.graphemes`: on every run of four roles, and on generated captions |
| The roles in the default table | [src/standard.stet](src/standard.stet) | Against `unicode.graphemes`, for every code point in a range of settings |
| Which code points are letters, emoji, spaces and invisible | [src/letters.stet](src/letters.stet) | Against Unicode's properties and a short list of exceptions, for every code point |
| What a hashtag or a mention is | The spec functions in [src/tags.stet](src/tags.stet) and [src/keycaps.stet](src/keycaps.stet) | On examples, with every emoji and all that Unicode allows in a name, and on generated captions whose tags the test put there |
| What an address is | The spec functions in [src/addresses.stet](src/addresses.stet) | On examples, with every ASCII code point in each place of a short one, and on generated captions whose addresses the test put there |
| What a number is | The spec functions in [src/numbers.stet](src/numbers.stet) | On examples, with every ASCII code point in each place of a short one, and on generated captions whose numbers the test put there |
| Which cut is best | [src/cut_spec.stet](src/cut_spec.stet) | On examples, with every emoji, kind of space and invisible code point, and against a version that's written separately and tries every cut |
| Which marks are dropped, and in what run | `is_droppable` and the spec functions in [src/punctuation.stet](src/punctuation.stet) | On examples, with every code point, and against a version that's written separately, on generated captions and tables |
| What a line break is | The spec functions in [src/lines.stet](src/lines.stet) | With every code point, and each line break in every place of a block |
| A blank end, and a fold's room | The spec functions in [src/blank_ends.stet](src/blank_ends.stet) and [src/fold_spec.stet](src/fold_spec.stet) | On examples, and against a version that's written separately, on generated captions and tables |

Also only tested:
- Which entry and fault a refused table reports.
- That the time only grows in proportion to the caption and the ending. [test/time.sh](test/time.sh) times short patterns that repeat, under tables with every role.
- That everyday text takes the quick paths. The times and the memory under "Speed" were measured.
- That the compiled vector instructions do what the source says. [test/importer.sh](test/importer.sh) runs a built program on captions of megabytes, with and without AVX-512.

`stet add` tells you of 57 guards, 4 loops and 2 calls of `panic`, since it doesn't use the claims. The guards stay as checks at run time, but the proofs show that none can fail in those five calls, and that the loops end there. The two panics are in the code that lists Unicode's ranges, which is only tested. It takes no input from you, and has already run once when your program is built.
