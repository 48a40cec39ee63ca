# Notes

## Open questions about the spec
None.

## Rules that must always hold
1. My caption's length is the number of characters that I see, and it matches a plain version that examines every character.
2. My cursor stops before and after each character that I see, and never inside one.
3. A preview never exceeds the limit, ellipsis included. A fold never exceeds either of its limits, ending included.
4. A preview or a fold never splits a character that I see.
5. A hashtag, a mention, an address or a number is kept whole or left out, also where they overlap.
6. A preview or a fold shows my caption's own beginning, and a fold reports the size of it. That's the whole caption if it fits, or else all but its blank end if that fits, with all of its punctuation either way. Any other caption is cut at the best available break.
7. A preview adds its ellipsis, and a fold adds its ending and reports something hidden, exactly when what's left out has more than spaces and invisible code points. The one exception is a preview with a limit of 0, which is empty.
8. Punctuation is only dropped before a preview's ellipsis, or a fold's ending that begins with `…`. That only ever shortens what's kept, and takes nothing from it but the punctuation that README.md lists, spaces and invisible code points.
9. Whether a fold is refused, and why, never depends on my caption.
10. A call takes time in proportion to the size of my caption, and of a fold's ending, at most, with every table that's accepted.

## Other rules
- A sign starts a tag even in the middle of a word, so the `#sunset` of `lovely#sunset` is kept whole or left out.
- The keycap emoji that's made from `#` doesn't start a hashtag, but can be inside one, as any emoji can.
- The digit of a keycap emoji is a digit like any other, so `12️⃣` is kept whole. The keycap's own marks end the number, so a row of keycaps can be cut between any two.
- A tag can hold the joiners and punctuation that Persian, Catalan, Hebrew, Tibetan and Japanese write inside words, and anything else that Unicode allows in a name (XID_Continue).
- Line breaks and invisible controls count as one character each, and so does CR LF.
- A zero-width space ends a word as any other space does.
