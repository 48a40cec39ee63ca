# captions
This package counts captions in the characters that people see, and shortens them without breaking an emoji, an accent or a hashtag. A family emoji is seven code points and 25 bytes, and counts as one.

It shortens a caption in two ways. A **preview** has a limit on characters, and ends with `…` if it's cut. A **fold** is what a feed shows. It also has a limit on lines, and has an ending that you choose, such as `… more`.

## Getting started
In an empty folder, make a program and add the package. `PATH_TO_CAPTIONS` is the folder that this page is in.

```sh
stet new . tool empty
stet add PATH_TO_CAPTIONS photos/captions
```

Put this in src/main.stet:

```stet
import photos/captions

fn main() {
  caption = "Café with 👨‍👩‍👧‍👦 in 🇫🇷 #goldenhour"
  Console.print("{captions.length(caption)} characters")
  Console.print(captions.preview(caption, 24))

  // At most 125 characters, on 2 lines.
  folded = captions.fold("Sunday.\n\n#sunset", 125, 2, "… more")
  Console.print(folded.text)
  Console.print("{folded.kept} bytes kept, more to reveal: {folded.has_more}")
}
```

`stet run` then prints this:

```text
28 characters
Café with 👨‍👩‍👧‍👦 in 🇫🇷…
Sunday… more
6 bytes kept, more to reveal: true
```

To try captions without writing a program, run `stet build demo/main.stet -o tmp/demo` in this package's folder, and then `tmp/demo "Your caption"`.

## The calls
- `length(caption)` returns the number of visible characters.
- `cursor_stops(caption)` returns the byte offset where each of them starts, and then the caption's end. For `a👍🏽b`, that's `[0, 1, 9, 10]`.
- `preview(caption, limit)` returns the text to show.
- `fold(caption, limit, max_lines, ending)` returns the `text` to show, how many of the caption's bytes it `kept`, and whether the caption `has_more`. If it has, `text[kept..]` is the ending, for you to style, and `caption[kept..]` is the rest to reveal.

A caption is a `Str`, so it's always valid UTF-8. If you have bytes, check them with `bytes.utf8()` first. Each call also takes [a table](#using-your-own-table) as an optional last argument, which says what counts as one character. The default gives the extended grapheme clusters of Unicode 17 (UAX 29).

## What's proved, and what's only tested
These are proved of the code as it ships, for every caption, limit, ending and table. The claims are in [captions.stet](captions.stet).
- `length` and `cursor_stops` agree with a plain version, which reads every code point in turn and applies the joining rules.
- A preview or a fold never exceeds its limits, with the ellipsis or the ending included.
- It never splits a visible character, a hashtag, a mention, an address or a number, as [What's kept whole](#whats-kept-whole) defines those. The ellipsis or the ending never joins the character before it. Each address or number in a preview is one of the caption's, whole.
- It shows the caption's own beginning, and a fold reports the size of that.
- It adds the ellipsis or the ending, and a fold sets `has_more`, exactly when what's left out has more than spaces and invisible code points. The one exception is a preview with a limit of 0, which is empty.
- Dropping the punctuation before an ellipsis takes nothing else that's visible, and a caption with nothing hidden keeps all of its punctuation.
- What it keeps, and when and why a fold is refused, are as [How a caption is shortened](#how-a-caption-is-shortened) says.
- A table is refused, or gives each code point its role, as [Using your own table](#using-your-own-table) says.
- The four calls and `JoinTable.new` never panic or run forever, unless memory runs out.

These are only tested:
- The proofs rest on definitions, such as what a hashtag is and which cut is best. That those say what people expect is [tested](#how-the-definitions-are-tested).
- Tests check which entry and fault a refused table reports.
- A call takes time in proportion to the size of the caption and any ending, at most. [test/time.sh](test/time.sh) times short patterns that repeat, under tables with every role.
- Tests check that everyday text takes the quick paths. The times and the memory under [Speed](#speed) were measured.
- [test/importer.sh](test/importer.sh) checks that the compiled vector instructions do what the source says. It runs a built program on captions of megabytes, with and without AVX-512.

## Limits
Your app has to allow for these:
- **Nothing limits a preview's or a fold's bytes,** so limit a caption's bytes yourself. An `e` under 500,000 accents is one character of a megabyte.
- **Wrapping isn't counted** in a fold's lines, since only your app knows where a long line wraps.
- **A change of direction can be left open.** A cut can keep a control that starts right-to-left text, such as U+202E, and leave out the one that closes it. Dropping punctuation can take that control too, so `<U+2068>Acme Inc.<U+2069> sponsored this` can become `<U+2068>Acme Inc…`. Isolate what's kept from the text that follows it, including a fold's ending, as HTML's `<bdi>` does.
- A limit has to be a `Size`, from 0 to 2^56. Your program panics at the call if it passes any other number.
- A program that says `must not panic` can't be released with this package, even if it only calls `length`. One that says `must only panic explicitly` can.
- `stet add` reports 53 guards, 3 loops and 2 calls of `panic`, since it doesn't use the claims. The guards stay as checks at run time, but the proofs show that none can fail in the four calls or `JoinTable.new`, and that the loops end there. The panics are in the code that lists Unicode's ranges, which is only tested. It takes no input from you, and has already run once when your program is built.

Some text is cut where a reader wouldn't expect:
- **Some links aren't addresses, and can be cut to point somewhere else,** such as `https://пример.рф`, `schön.de` and `http://192.168.10.123/photos`. An address also stops where its ASCII does, so `example.com/schön` can become `example.com/sch…`.
- Digits other than 0 to 9 can be cut, and so can groups that are set apart by spaces. `１２３４` can become `１２…`, and `1 000 000` can become `1 000…`.
- A tag can be cut at a symbol or at punctuation. `#LGBTQ+` can become `#LGBTQ…`, and `#l'amour` can become `#l…`.
- In text without spaces, a tag takes in the sentence after it. At a limit of 18, the preview of `@小明今天天气很好我们一起去了长城看日出` is just `…`.
- Unicode's rules split some of what Kannada, Sinhala, Burmese and Thai readers see as one letter, so `ಕನ್ನಡ` counts as 4 and not 3. Your own table can mend the first two, by giving their consonants and linkers those roles.

## How a caption is shortened
A preview and a fold both show the first of these that applies. For a preview, there's no limit on lines, and the ending is `…`.
1. A caption that's within the limits is unchanged.
2. One that fits without its blank end is shown without that, and with no ending. So `Good night.` keeps its full stop when the line break after it is one character too many.
3. Any other is cut, and followed by the ending. If nothing can be kept, as when the caption begins with a hashtag that's too long, the ending stands alone, unless it's a preview's and the limit is 0.

The **blank end** is the longest run of whole characters at a caption's end that holds only spaces and invisible code points, and doesn't start inside a hashtag or a mention.

A **line break** is LF, CR, CR LF (which is one), U+000B, U+000C, U+0085, U+2028 or U+2029. A text has one more line than it has line breaks, so empty lines count. In all of these rules, a line break is a kind of **space**. So is the Braille blank (U+2800), which creators put on empty lines, and which still counts as one character.

### Where it's cut
The room is the limit less the ending's length. If fewer whole characters than that come before the line break that would start one line too many, the room is their number.

The cut is at the last end of a word that fits in the room. If that would waste over half of the room, it's after the last visible character that fits.
- A word ends before a space, unless only no-break spaces lie between it and the next word.
- Each emoji and each Chinese or Japanese character counts as a word. A word also ends where a letter or a digit runs into one of those, a `#` or an `@`.
- Punctuation doesn't end a word, and an address or a number adds no new end of one.
- A cut never follows a space, even with something invisible in between.
- A cut never follows a prefix, such as the Arabic number sign, since that would join the ellipsis. That holds even if a fold's ending is empty.

### What's kept whole
A **hashtag** is `#` and a **mention** is `@`, or their full-width forms, followed by letters, marks, digits and underscores in any script. Either of these tags may have single hyphens inside it. A mention may have single dots too (`@ann.lee`), and a hashtag may have emoji (`#pizza🍕`). Any other symbol or punctuation ends a tag, unless a language writes it inside words. So does an invisible code point that's no part of a word or an emoji, such as a direction mark.

An **address** is a run of the ASCII code points from `!` to `~`, taken as far as it goes each way, in which a letter or a digit is somewhere followed by a dot and two letters, in either case. That covers `https://example.com/photos`, `bit.ly/3xYzAbQ`, `ann@example.com` and `@ann@mastodon.social`. A run that only looks like one, such as `(@ann.lee)`, is kept whole too.

A **number** is a run of the digits 0 to 9, taken as far as it goes each way, which may have a single `.`, `,` or `:` between two digits. That covers `1,000,000`, `1,299.99` and `10:30`. Whatever is around it, such as a currency sign or a final comma, is no part of it, so `$1,299.99` can become `$…`.

[NOTES.md](NOTES.md) has a few finer rules for tags, numbers and words.

### Punctuation before an ellipsis
Once the cut is chosen, the punctuation before it is dropped if the ending begins with `…`. So a caption that's cut after `the top.` is shown as `the top…`. This is the punctuation that's dropped:
- `.`, `,`, `:`, `…`, `。` and `、`;
- the full-width `．`, `，` and `：`, and the half-width `｡` and `､`;
- the Arabic comma (U+060C), Urdu's full stop (U+06D4), the danda (U+0964) and the double danda (U+0965);
- Armenian's U+0589, Ethiopic's U+1362 and U+1363, Burmese's U+104A and U+104B, and Khmer's U+17D4.

Any other stays, such as `!`, `?`, quotes and brackets. So does `;`, in every language, since it's also how Greek's question mark is typed.

What goes is the longest run of whole characters, at the end of what's kept, that holds some of that punctuation and otherwise only spaces and invisible code points. It doesn't count in a fold's `kept`. The room that it frees isn't filled again, even if over half is then unused.

The run can only start at the caption's start or where a cut could be. So where a space is joined to a prefix, the first punctuation after that stays. An address also keeps the ASCII punctuation that touches it, as in `example.com.…`, since that's part of it, and a link can end in a dot.

### A fold's ending
The ending can be in any language, and is counted with the same table as the caption. It can be empty, if you draw your own button. Whatever the caption is, `fold` fails with the first `FoldError` that applies:

| Case | When |
|-|-|
| `:no_lines` | `max_lines` is 0. |
| `:ending_begins_wrongly` | The ending begins with anything but `…` or U+0020, and so could run into the last word. |
| `:ending_has_line_break` | The ending holds a line break. |
| `:ending_too_long` | The ending is longer than `limit`. |

## Using your own table
A table gives every code point a role, such as a joining mark, a modifier or a flag letter. [src/rules.stet](src/rules.stet) lists the roles. To match an app that sees characters differently, build a table once and pass it to each call:

```stet
// This app draws a skin tone as a separate swatch.
tones = captions.Entry { first: '\u{1f3fb}', last: '\u{1f3ff}', role: :plain }
joins = captions.JoinTable.new(captions.standard_entries() + [tones])
Console.print("{captions.length("👍🏽", joins)}")  // 2
```

Each code point outside ASCII has the role of the last entry that covers it, or is plain if none does. `JoinTable.new` fails if an entry ends before it begins, or covers ASCII or the ellipsis, whose roles are fixed. It reports the first such entry.

A table changes what counts as one character, but not what counts as a tag, an address, a number, a word or a line break.

## Speed
A caption is read 64 bytes at a time. SIMD masks find where its code points start, and which of them are everyday marks such as accents and skin tones, and that settles most text. Flags, joined emoji and scripts with many marks take some more arithmetic on masks. Only what's left, such as Korean that's stored in parts, is looked up one code point at a time.

These are nanoseconds for a caption of about 200 code points, from bench/main.stet. `unicode.grapheme_count` is Stet's own counter.

| Text | `unicode.grapheme_count` | `length` | `cursor_stops` | `preview` of 125 | `fold` of 125 |
|-|-:|-:|-:|-:|-:|
| ASCII | 130 | 15 | 75 | 35 | 55 |
| English with emoji | 340 | 20 | 85 | 40 | 65 |
| Russian | 990 | 30 | 130 | 55 | 80 |
| Japanese | 1,040 | 60 | 210 | 110 | 130 |
| Hindi | 1,480 | 130 | 310 | 120 | 140 |
| Mostly joined emoji | 1,410 | 160 | 340 | 150 | 180 |
| Korean stored in parts | 1,330 | 670 | 820 | 430 | 450 |

bench/load.stet makes a feed of a million captions in eleven languages. Each is counted and given a preview, and some get a second preview or their cursor stops, which takes about 160 ns a caption. To measure it, run `stet build bench/load.stet -o tmp/load`, and then `tmp/load`. A large feed is quickest to read in the order that it was stored, since each call prefetches the memory that follows its caption.

Those times are from an AMD EPYC, and depend on AVX-512's byte shuffles. With only AVX2, the feed takes three to four times as long, and `length` takes four to seven times as long on most text.

`length` allocates nothing. `preview` and `fold` allocate only their answer, unless they have to count more than 1 KB of the caption, and then they need about a bit for each of the caption's bytes at most. The list from `cursor_stops` has room for a stop at every byte, so call `shrink_to_fit` on one that you keep.

## How the definitions are tested
| The definition | Where it is | How it's tested |
|-|-|-|
| Which roles join | [src/rules.stet](src/rules.stet), as [src/character_spec.stet](src/character_spec.stet) applies it | Against a version that's written separately from UAX 29, and against Stet's `unicode.graphemes`: on every run of four roles, and on generated captions |
| The roles in the default table | [src/standard.stet](src/standard.stet) | Against `unicode.graphemes`, for every code point in a range of settings |
| Which code points are letters, emoji, spaces and invisible | [src/letters.stet](src/letters.stet) | Against Unicode's properties and a short list of exceptions, for every code point |
| What a hashtag or a mention is | The spec functions in [src/tags.stet](src/tags.stet) and [src/keycaps.stet](src/keycaps.stet) | On examples, with every emoji and all that Unicode allows in a name, and on generated captions whose tags the test put there |
| What an address is | The spec functions in [src/addresses.stet](src/addresses.stet) | On examples, with every ASCII code point in each place of a short one, and on generated captions whose addresses the test put there |
| What a number is | The spec functions in [src/numbers.stet](src/numbers.stet) | On examples, with every ASCII code point in each place of a short one, and on generated captions whose numbers the test put there |
| Which cut is best | [src/cut_spec.stet](src/cut_spec.stet) | On examples, with every emoji, kind of space and invisible code point, and against a version that's written separately and tries every cut |
| Which punctuation is dropped, and in what run | `is_droppable` and the spec functions in [src/punctuation.stet](src/punctuation.stet) | On examples, with every code point, and against a version that's written separately, on generated captions and tables |
| What a line break is | The spec functions in [src/lines.stet](src/lines.stet) | With every code point, and each line break in every place of a block |
| A blank end, and a fold's room | The spec functions in [src/blank_ends.stet](src/blank_ends.stet) and [src/fold_spec.stet](src/fold_spec.stet) | On examples, and against a version that's written separately, on generated captions and tables |
