# Notes

## Open questions about the spec
- **Which break is "best"?** We take the last end of a word that fits, unless that would waste more than half of the room. Sentence ends get no preference, since "St. Ives" looks like one.
- **What is a hashtag or a mention?** The spec doesn't say, and services differ. We read them generously, because a tag that's wrongly protected only shortens a preview, while one that's cut may link to something else.
- **Should a tag hold more?** A plus, an apostrophe, a second sign, two dots or an invisible mark ends one, so `#LGBTQ+`, `#l'amour`, `@ann@mastodon.social` and `@ann..lee` can be cut there. If the service links those whole, we should read them whole too.
- **Should punctuation end a word?** It doesn't, so `Great day!🍕🍕` at a limit of 11 becomes `Great…`, where `Great day!…` would fit. If it did, `(#sunset)` could leave its bracket behind.
- **Should a preview close a change of direction?** It can keep a control that starts right-to-left text, such as U+202E, and drop the one that ends it. An app has to isolate a preview from the text after it, as it does any caption.
- **Who supplies the table?** The caller may. Otherwise it's Unicode's, which has more than marks, modifiers and flag letters, so that Korean and Indic text is counted as people see it too.

## Rules that must always hold
1. My caption's length is the number of characters that I see, and it matches a plain version that examines every character.
2. My cursor stops before and after each character that I see, and never inside one.
3. A preview never exceeds the limit, ellipsis included.
4. A preview never splits a character that I see.
5. A hashtag, a mention or an address is kept whole or left out, also where they overlap.
6. A caption that fits is shown unchanged. Any other is shown as its own beginning and an ellipsis, cut at the best available break.

## Other rules
- A sign starts a tag even in the middle of a word, so the `#sunset` of `lovely#sunset` is kept whole or left out.
- The keycap emoji that's made from `#` doesn't start a hashtag, but can be inside one, as any emoji can.
- A tag can hold the joiners and punctuation that Persian, Catalan, Hebrew, Tibetan and Japanese write inside words, and anything else that Unicode allows in a name (XID_Continue).
- A caller's table changes what counts as one character, but not what counts as a tag, an address or a word.
- Line breaks and invisible controls count as one character each, and so does CR LF. A line break ends a word as a space does, and so does a zero-width space.
- A preview never ends with a prefix, such as the Arabic number sign, since that would join the ellipsis.
