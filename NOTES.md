# Notes

## Open questions about the spec
None.

## Rules that must always hold
1. My caption's length is the number of characters that I see, and it matches a plain version that examines every character.
2. My cursor stops before and after each character that I see, and never inside one.
3. A preview never exceeds the limit, ellipsis included.
4. A preview never splits a character that I see.
5. A hashtag, a mention or an address is kept whole or left out, also where they overlap.
6. A caption that fits is shown unchanged. Any other is shown as its own beginning and an ellipsis, cut at the best available break.
7. A call takes time in proportion to my caption's size at most.

## Other rules
- The end of a sentence is no better a break than the end of any other word.
- A sign starts a tag even in the middle of a word, so the `#sunset` of `lovely#sunset` is kept whole or left out.
- The keycap emoji that's made from `#` doesn't start a hashtag, but can be inside one, as any emoji can.
- A tag can hold the joiners and punctuation that Persian, Catalan, Hebrew, Tibetan and Japanese write inside words, and anything else that Unicode allows in a name (XID_Continue).
- A caller's table changes what counts as one character, but not what counts as a tag, an address or a word.
- Line breaks and invisible controls count as one character each, and so does CR LF. A line break ends a word as a space does, and so does a zero-width space.
- A preview never ends with a prefix, such as the Arabic number sign, since that would join the ellipsis.
