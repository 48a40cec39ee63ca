# Notes

## Open questions about the spec
None.

## Rules that must always hold
1. My caption's length is the number of characters that I see, and it matches a plain version that examines every character.
2. My cursor stops before and after each character that I see, and never inside one.
3. A preview never exceeds the limit, ellipsis included. A fold never exceeds either of its limits, ending included.
4. A preview or a fold never splits a character that I see.
5. A hashtag, a mention, an address or a number is kept whole or left out, also where they overlap.
6. A caption that fits is shown unchanged, and one that only fits without its blank end just loses that. A preview shows any other as its own beginning and an ellipsis, cut at the best available break, less the punctuation that's dropped there.
7. A fold keeps my caption's own beginning, of the size that it reports. It drops just the blank end if that's enough to fit, and otherwise cuts as a preview would and adds the ending. It only drops punctuation if the ending begins with `…`.
8. A fold reports something hidden exactly when what it leaves out has more than spaces and invisible code points. A preview only adds an ellipsis then.
9. Whether a fold is refused, and why, never depends on my caption.
10. A call takes time in proportion to the size of my caption, and of a fold's ending, at most, with every table that's accepted.
11. Dropping punctuation only ever shortens what's kept, and takes nothing from it but the marks that README.md lists, spaces and invisible code points.
12. A caption with nothing hidden keeps all of its punctuation.

## Other rules
- The end of a sentence is no better a break than the end of any other word.
- A sign starts a tag even in the middle of a word, so the `#sunset` of `lovely#sunset` is kept whole or left out.
- The keycap emoji that's made from `#` doesn't start a hashtag, but can be inside one, as any emoji can.
- The digit of a keycap emoji is a digit like any other, so `12️⃣` is kept whole. The keycap's own marks end the number, so a row of keycaps can be cut between any two.
- A tag can hold the joiners and punctuation that Persian, Catalan, Hebrew, Tibetan and Japanese write inside words, and anything else that Unicode allows in a name (XID_Continue).
- A caller's table changes what counts as one character, but not what counts as a tag, an address, a number, a word or a line break.
- Line breaks and invisible controls count as one character each, and so does CR LF. A line break ends a word as a space does, and so does a zero-width space.
- A preview's ellipsis never follows a prefix, such as the Arabic number sign, since that would join it. A fold that hides something isn't cut after one either, even if its ending is empty.
- Dropping punctuation never leaves a prefix or a space before the ellipsis. Where it would, as when a space is joined to a prefix, the first mark after that stays.
