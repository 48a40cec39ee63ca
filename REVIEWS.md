# Reviews

## 2027-01-07, at 87bccf1
One bug, which needs an unusual table. None was found with the standard table.

### Bug: with a caller's table, a preview's or a fold's time can grow with the square of the caption
**Input.** The standard table with one more entry, which `JoinTable.new` accepts, and a limit of one less than the caption's length:

```stet
cat = captions.Entry { first: '猫', last: '猫', role: :prefix }
joins = captions.JoinTable.new(captions.standard_entries() + [cat])
shown = captions.preview("猫t.co-".repeat(n), 5 * n - 1, joins)
```

**The right answer** is `"猫t.co-".repeat(n - 1) + "…"` within milliseconds. README.md and rule 10 of NOTES.md say that a call's time is at most in proportion to the caption's size, and make no exception for a table. With the standard table, 320 KB of such text takes 1 ms.

**What it did.** It gave an answer of the right size, after this long:

| `n` | The caption | `preview` |
|-:|-:|-:|
| 10,000 | 80 KB | 1.6 s |
| 20,000 | 160 KB | 4.4 s |
| 40,000 | 320 KB | 17 s |
| 125,000 | 1 MB | 180 s |

`fold` with the same limit, 2 lines and `… more` was as slow (timed up to 320 KB). `猫a.bc.` and `猫t.co.` do it too. At a limit of 125 both calls are quick, so an ordinary feed isn't affected.

### For the owner to decide
Each of these follows the rules as they're written, but could hurt a creator.

1. **Some links aren't addresses, and can still be cut to point somewhere else.** `Go http://192.168.10.123/photos now` at 23 gives `Go http://192.168.10.1…`, another host. `Go https://пример.рф/фото now` at 20 gives `Go https://пример.р…`, and `Visit example.com/schön today` at 22 gives `Visit example.com/sch…`. Should a run with `://` in it be kept whole, up to the next space?
2. **The doubled punctuation stays after an address, or what looks like one.** This is the open question in NOTES.md. `Thanks @ann.lee, you are great` at 20 gives `Thanks @ann.lee,…`. A missing space does it too: `We got home.Then, we slept well` at 20 gives `We got home.Then,…`.
3. **Dropping punctuation can make a cut number look whole.** `Price 1,000,000 dollars` at 13 gives `Price 1,000…`, without the comma that showed there was more. It also takes part of a face: `Nice day (: see you soon` at 14 gives `Nice day (…`.
4. **Dropping can take the control that closes a change of direction,** though the cut had kept it. `<U+2068>Acme Inc.<U+2069> sponsored this` at 13 gives `<U+2068>Acme Inc…`. README.md tells an app to isolate a preview, but an open U+2068 would pair with a U+2069 that the app adds after it. I didn't try how that's drawn.
5. **Some common full stops and colons aren't on the list of marks.** Urdu's full stop (U+06D4) and the full-width colon stay: `Note： wonderful` at 8 gives `Note：…`.
6. **A tag can still be cut to a different one** where the rules say that it ends. `#LGBTQ+ pride` at 7 gives `#LGBTQ…`, and `Hi @ann..lee there` at 10 gives `Hi @ann…`. An earlier ticket settled this as it is.

### What was tried
All of it went through a separate program that adds the package.

- 200,000 generated captions, dense in tags, addresses, punctuation, line breaks, emoji and invisible code points. Lengths and stops matched Perl's segmenter, and previews and folds matched a model written for this review. Builds with and without AVX-512 agreed.
- Every code point outside ASCII that Unicode 14 assigns, apart from private ones, in six settings against Perl's count. 678 differ. Nearly all are symbols such as `★` after a joiner, and the rest are 27 marks and signs of Indic and other scripts. They look like Unicode's own changes since version 14, but there was no independent copy of 17 to check that with.
- Time, on captions of 24 KB that repeat a short pattern: 446,000 with the standard table, and 65,000 with tables that add any role but a prefix. None took over 0.5 ms when timed again. A caption of 168 MB took about 0.3 s to shorten.
- README.md's examples, limits of 0 and 2^56, each way to have a table refused, and a table of a million entries (0.2 s).

## 2027-01-07, a second review, at a7c3693
No new bug was found.

The bug above is still there, and isn't special to `猫`. It also showed when a table made a prefix of `👩`, `ℹ`, `ﾞ` or U+16FF0, each of which counts as a word by itself. With `👩` as a prefix, `t.co-👩` repeated is such a caption.

### For the owner to decide
None of these is in the list above. Each follows the rules as they're written.

1. **A preview cuts a caption that's only too long by its blank end.** `Good night<LF>` at 10 gives `Good nigh…`, and `Good night.<LF><LF>` at 12 gives `Good night…`, which loses the full stop and hides no word. A fold shows both whole. The ticket says that a caption that "only loses its blank end" keeps its punctuation, but also that dropping applies to any preview that's cut. Should a preview leave out a blank end as a fold does?
2. **Some scripts are cut inside what their readers see as one letter.** The default table follows Unicode 17, which doesn't join these. Kannada `ಕನ್ನಡ` counts as 4 and not 3, and at 3 gives `ಕನ್…`, half of a conjunct. Sinhala's "Sri" is split too. Burmese `မြန်မာစာ` at 4 gives `မြန်မ…`, without its vowel sign, and Thai `ไปเที่ยวทะเล` at 4 gives `ไปเ…`, which ends with the next syllable's vowel. A table with their consonants and linkers mended Kannada and Sinhala.
3. **A Greek question loses its question mark,** which is typed as `;`. `Πού είσαι; Σε περιμένω εδώ` at 12 gives `Πού είσαι…`, where `Where are you?…` keeps its own.
4. **In text without spaces, a tag takes in the sentence after it.** `@小明今天天气很好我们一起去了长城看日出` at 18 gives just `…`. A topic that's closed by a second `#`, as is common in Chinese, does the same: `#北京#今天天气很好我们一起去了长城看日出` at 18 gives `#北京…`.
5. **Nothing limits a preview's bytes.** A caption with an `e` under 500,000 accents has a preview of 1 MB at a limit of 125, and a fold as large. An app has to limit a caption's bytes itself, and README.md doesn't warn of that.
6. **A program that says `must not panic` can't be released with this package.** Even if it only calls `length`, `stet release` refuses it, saying that "`length` may panic". `stet prove` says the same of `cursor_stops`, `preview` and `fold`. No call did panic, and the same program is released under `must only panic explicitly`. README.md only warns of what `stet add` prints.

### What was tried
A separate program added the package. Its answers were compared with a model written for this review, on the Unicode 17 data in Python's `regex` module.

- Every code point, in 14 settings for joins. Each that Unicode assigns, apart from private ones, was also tried in a hashtag, a mention, a word, a run of punctuation and a blank end. Nothing differed, so the 678 differences above were Unicode's own changes.
- 107,000 real translated messages from 196 locales, some with their accents stored apart, and 160,000 generated captions under 2,000 tables, two thirds of them a caller's. The generated ones were slices of longer text that would join them, with odd endings, limits up to 2^56, and cuts around 1 KB and 16 KB. Eight tasks shared each table. Lengths, stops, previews, folds and refusals all matched, in a release and in the plain, `--dev`, `--min` and `--no-avx512` builds.
- Time, on captions of 16 to 48 KB made of up to three different repeated patterns: 618,000 with the standard table, and 553,000 with callers' tables, prefixes included. Only the bug above was slow.
- A caption of 5.25 GB, which is past 32 bits, got the right length, and a preview and a fold of the right size, in under 10 s each. Their peak memory was about the caption and the answer.
- A caller's table as a constant, the demo and bench/load.stet.

Only x86-64 Linux was tried. This copy of the toolchain has no runtime for ARM, macOS or Windows.
