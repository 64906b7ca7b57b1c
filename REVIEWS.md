# Reviews

## 2027-01-06, at 7b71970
**No bug found.**

### What was tried
All of it ran in a separate project that took the package by `stet add`.
- 60,000 random documents of up to eight pieces, against a new model in Python, with each setting of `trim_lines` and `join_cjk_lines`. They mixed all three modes, empty runs, block edges, and objects that were shown or left out. Their text had NUL, vertical tabs, Unicode spaces, combining marks, U+FFFC, and the characters on both sides of each end of the Chinese and Japanese ranges. The runs, both texts and all five lookups agreed at every position, range and selection, including those that were backward, inside a character, out of range, or at the smallest or largest Int.
- Eight large shapes, each at two sizes, with both choices off and both on, up to a run of 40 MB or two million pieces. Twice the input took about twice the time. Cleaning and making the plain text each took under 0.6 s, and tracing 100,000 hits both ways took about 0.2 s at most.
- Tags that are borrowed, empty, NaN, optional, a Map, a piece or another cleaned document. A `stand_in` that prints, counts, panics, or asks the same document for its plain text.
- README.md's three examples, which print what they say. In the caller, `stet prove deps` and `stet release` pass.

### For the owner to decide
None of these breaks a written rule, but each could hurt a user. Joining is on in the first four.
1. **Some Chinese and Japanese wraps still leave a space.** Curly quotes, the ellipsis and the dash are outside the ticket's ranges. So `"他说：\n“你好”\n然后……\n走了——\n再见"` gives `"他说： “你好” 然后…… 走了—— 再见"`, and a search across those wraps finds nothing. The same goes for an ideograph with a variation selector, as in `"葛\u{e0100}\n城"`. Should these join?
2. **Full-width Latin words run together.** `"ＡＢＣ\nＤＥＦ"` gives `"ＡＢＣＤＥＦ"`, and the Korean `"「수달」\n「강」"` gives `"「수달」「강」"`. The ticket's ranges ask for that, but a reader of "words in other scripts never run together" may not expect it.
3. **Nothing is joined across kept whitespace,** which is the open question in NOTES.md. A line-preserving `"日 \n 本"` keeps both spaces unless lines are trimmed. `"日\n"`, a preformatted `" "` and `"\n本"` give `"日   本"`, with three spaces where the author typed one.
4. **An export made from the runs can differ from the plain text.** `"日\n"`, an object that's left out and `"本"` give the plain text `"日本"`, but the first cleaned run is still `"日 "`, as the ticket's case 7 asks.
5. **Trimming lines can lose a blank line.** A line-preserving `"a\r \nb"` becomes `"a\r\nb"`, whose two breaks now read as one. An earlier ticket settled this as built.
6. **`to_cleaned` and `to_original` accept an offset inside a character,** and answer with one, as NOTES.md says. A caller who counts characters instead of bytes gets no refusal there, though the plain text's lookups would give one.
7. **A caller under `must not panic` can't release.** `stet prove` reports both `clean` and `plain_text`, naming the panic for text over 2^56 bytes. A caller under `must only panic explicitly` passes.
8. **`stand_in` isn't allowed to fail.** A closure whose lookup of an image's description can fail doesn't compile until it catches the failure itself.
