# Reviews

## 2027-01-06, at 7b71970
**No bug found.**

### What was tried
All of it ran in a separate project that took the package by `stet add`.
- 60,000 random documents of up to eight pieces, against a new model in Python, with each setting of `trim_lines` and `join_cjk_lines`. They mixed all three modes, empty runs, block edges, and objects that were shown or left out. Their text had NUL, vertical tabs, Unicode spaces, combining marks, U+FFFC, and the characters on both sides of each end of the Chinese and Japanese ranges. The runs, both texts and all five lookups agreed at every position, range and selection, including those that were backward, inside a character, out of range, or at the smallest or largest Int.
- Eight large shapes, each at two sizes, with both choices off and both on, up to a run of 40 MB or two million pieces. Twice the input took about twice the time. Cleaning and making the plain text each took under 0.6 s, and tracing 100,000 hits both ways took about 0.2 s at most.
- Tags that are borrowed, empty, NaN, optional, a Map, a piece or another cleaned document. A `stand_in` that prints, counts, panics, or asks the same document for its plain text.
- README.md's three examples, which print what they say. In the caller, `stet prove deps` and `stet release` pass.

### For the owner to decide
None of these breaks a written rule, but each could hurt a user. Joining is on in the first four.
1. **Some Chinese and Japanese wraps still leave a space.** Curly quotes, the ellipsis and the dash are outside the ticket's ranges. So `"他说：\n“你好”\n然后……\n走了——\n再见"` gives `"他说： “你好” 然后…… 走了—— 再见"`, and a search across those wraps finds nothing. The same goes for an ideograph with a variation selector, as in `"葛\u{e0100}\n城"`. Should these join?
2. **Full-width Latin words run together.** `"ＡＢＣ\nＤＥＦ"` gives `"ＡＢＣＤＥＦ"`, and the Korean `"「수달」\n「강」"` gives `"「수달」「강」"`. The ticket's ranges ask for that, but a reader of "words in other scripts never run together" may not expect it.
3. **Nothing is joined across kept whitespace,** which is the open question in NOTES.md. A line-preserving `"日 \n 本"` keeps both spaces unless lines are trimmed. `"日\n"`, a preformatted `" "` and `"\n本"` give `"日   本"`, with three spaces where the author typed one.
4. **An export made from the runs can differ from the plain text.** `"日\n"`, an object that's left out and `"本"` give the plain text `"日本"`, but the first cleaned run is still `"日 "`, as the ticket's case 7 asks.
5. **Trimming lines can lose a blank line.** A line-preserving `"a\r \nb"` becomes `"a\r\nb"`, whose two breaks now read as one. An earlier ticket settled this as built.
6. **`to_cleaned` and `to_original` accept an offset inside a character,** and answer with one, as NOTES.md says. A caller who counts characters instead of bytes gets no refusal there, though the plain text's lookups would give one.
7. **A caller under `must not panic` can't release.** `stet prove` reports both `clean` and `plain_text`, naming the panic for text over 2^56 bytes. A caller under `must only panic explicitly` passes.
8. **`stand_in` isn't allowed to fail.** A closure whose lookup of an image's description can fail doesn't compile until it catches the failure itself.

## 2027-01-06, second review, at 50047aa
**No bug found.** This one looked where the first didn't.

### What was tried
All of it ran in separate projects that took the package by `stet add`.
- **Real documents.** 671 HTML pages in English, Japanese, Chinese and Korean, turned into pieces and cleaned with each setting of the two choices, and again after being rewrapped with CR LF and cut into more runs. With 10,000 random documents that had byte order marks, U+FFFD and U+10FFFF, that made 13,355 cases. The runs, both texts and a sample of all five lookups matched a new model made of regular expressions.
- **Other builds.** The same cases gave the same answers in a development build, a plain build, a release, JavaScript, Wasm, and Python on four threads. In JavaScript and Wasm, a million pieces or a run of 25 MB, with 100,000 lookups, took 3.4 s at most.
- **Speed with joining off,** against a release of 881570e, from before that choice. On seven shapes, cleaning and the plain text were no slower, beyond noise.
- **A caller's code.** A document nested 200 deep through `stand_in`; six tasks that share one document and wait inside `stand_in`; tags with a cleanup, which ran once each; pieces through JSON and back; and cleaning in a `const`. A caller can't edit a `Cleaned` or a `PlainText` behind its maps, or forge one.

### For the owner to decide
None of these breaks a written rule. The first review's points still stand.
1. **Joining runs Korean words together if they're written in hanja.** `"大韓民國\n憲法은"` gives `"大韓民國憲法은"`, though Korean puts a space there. The ranges ask for that, but README.md says that whitespace beside Korean is treated as usual.
2. **A byte order mark or a zero-width space counts as visible.** `"\u{feff}\n  Title"` keeps a space before the title. A mark that's alone in the first block makes the plain text start with what looks like a blank line. With joining on, `"日\u{200b}\n本"` keeps its space. Should README.md tell callers to strip the mark?
3. **A stand-in's whitespace is never cleaned.** With an image's description `" cat\n  photo "` between `"a "` and `" b"`, the plain text is `"a  cat\n  photo  b"`, and a search for "cat photo" finds nothing. An image that's described as `" "` and is alone in its block adds a line. The ticket asks for exact copies, so callers have to clean descriptions themselves.
4. **A CR and an LF can come together without trimming lines.** A line-preserving `"a\r"`, a block edge and `"b"` give `"a\r\nb"`, which reads as one break, where `"a\n"` would give two. So do line-preserving `"a\r"` and `"\nb"` around an object that's left out. README.md only warns of this for `trim_lines`.
5. **The end of a selection can take in removed whitespace.** With joining on, "日" in `"日\n  本"` goes back to bytes 0 to 6 by `to_original`, but to 0 to 3 by `spans_of`. A caller who replaces text by the first also deletes the wrap.
6. **The two sets of lookups disagree about an object's end.** `spans_of` gives it as offset 1, which `to_cleaned` refuses. So a caller who highlights a hit in the cleaned pieces has to treat objects and block edges apart.
7. **Many short pieces take a lot of memory.** A program with a million pieces and 5 MB of text peaked at 160 MB after cleaning, and at 400 MB with the plain text. With joining on too it was 555 MB, or 1.1 GB in JavaScript. README.md gives no figure.
