// Collapses and trims whitespace over a sequence of tagged text runs, respecting preformatted runs,
// block edges and embedded objects.

pub module

must only panic explicitly

import ./offsets { OffsetMap }
import ./plain
import ./plain_maker { make_plain_text, with_stand_in }
import ./roles { Ahead, Behind, Options }
import ./rule
import ./runs { CleanedText, Surroundings }

// How a run treats its own whitespace.
// - collapsible: spaces, tabs, form feeds and line breaks all collapse to one space.
// - line_preserving: the same, except that line breaks are kept.
// - preformatted: everything is kept.
pub type Mode = roles.Mode

// Some text in one style. The tag is yours, and the package never looks at it.
pub data Run<Tag: Any> { text: Text, tag: Tag, mode: Mode = :collapsible }

// A part of a document. An object, such as an image, stands in the text as a visible character
// would. A block edge is where a paragraph, a list item or a table cell starts or ends.
pub type Piece<Tag: Any> = run(Run<Tag>) | object(Tag) | block_edge

// Makes a piece of text.
pub fn run<Tag: Any>(take text: Text, take tag: Tag, mode: Mode = :collapsible) -> Piece<Tag> {
  claim never panics
  claim result is :run(styled)
    and styled.text == old text
    and identical(styled.tag, old tag)
    and styled.mode == mode

  :run(Run { text, tag, mode })
}

// There's one cleaned piece for each original one, at the same index, so a run may now be empty.
pub type Cleaned<Tag: Any> {
  pub readonly pieces: List<Piece<Tag>>,
  internal readonly maps: List<OffsetMap>,
  // Where each piece ends in `text()`.
  internal readonly ends: List<Size>,
  internal readonly options: Options,
  // Each piece's text from before cleaning. It's only kept with joining on, for the plain text.
  internal readonly originals: List<Text>,
}
  where maps.size == pieces.size
    and ends.size == pieces.size
    and originals.size == if options.join_cjk_lines { pieces.size } else { 0 }
  claim every index, map in @maps { map.cleaned_size == rule.length_of(@pieces[index]) }
  claim every index, text in @originals { text.size == 0 or @pieces.get(index) is :run(_) }
  claim every index, end in @ends { end == rule.flat_text(@pieces[..index + 1]).size }

// A place in a document: the index of a piece, and an offset in bytes into its text. The offset may
// be the end of the text. An object or a block edge is one unit long: 0 is before it, and 1 is
// after.
pub data Position { piece: Int, offset: Int }

// A document's text for search or export. `Cleaned.plain_text` makes one.
pub type PlainText = plain.PlainText

// The bytes of a plain text from `start` up to, but not including, `end`.
pub data TextRange { start: Int, end: Int }

// The same in one original piece. The span of an object or a block edge is always 0 to 1.
pub data Span { piece: Int, start: Int, end: Int }

// Removes the collapsible whitespace that doesn't survive, and turns what does into plain spaces.
// Of several adjacent collapsible spaces the first survives, unless they touch a block edge. The
// start and the end of the list are block edges too.
//
// With `trim_lines`, no collapsible space survives beside a kept line break either, as in a
// browser.
//
// With `join_cjk_lines`, none survives between a Chinese or Japanese character and another, or a
// shared mark such as a quote, if the spaces there include a CR or an LF. README.md lists those
// characters.
pub fn clean<Tag: Any>(
  take pieces: List<Piece<Tag>>,
  trim_lines: Bool = false,
  join_cjk_lines: Bool = false,
) -> Cleaned<Tag> {
  spec original = old pieces

  claim never panics except [text_is_too_large]
  claim if rule.flat_text(original).size <= 1 << 56 { text_is_too_large never called }
  claim result.pieces.size == original.size
    and result.options == (Options { trim_lines, join_cjk_lines })
  claim every index, text in result.originals { text.bytes == rule.bytes_of(original[index]) }
  claim every index, piece in original {
    rule.follows_rule(
      piece,
      result.options,
      rule.behind_in(original[..index], result.options),
      rule.ahead_in(original[index + 1..], result.options),
      result.pieces[index],
      result.maps[index],
    )
  }

  options = Options { trim_lines, join_cjk_lines }
  originals: List<Text> = if join_cjk_lines { pieces.map(piece => text_of(piece)) } else { [] }
  ahead = look_ahead_from_each(pieces, options)
  var maps = List<OffsetMap>(), ends = List<Size>(), end: Size = 0, before = Behind { role: :edge }
  maps.reserve(pieces.size)
  ends.reserve(pieces.size)
  for index, edit piece in pieces {
    invariant before == rule.behind_in(original[..index], options)
    invariant rule.is_possible(before.script, options)
    invariant end == rule.flat_text(pieces[..index]).size
    invariant end <= rule.flat_text(original[..index]).size

    // The pieces that are done each follow the rule, and have their end recorded.
    invariant every done in 0..index {
      ends[done] == rule.flat_text(pieces[..done + 1]).size
        and rule.follows_rule(
          original[done],
          options,
          rule.behind_in(original[..done], options),
          ahead[done],
          pieces[done],
          maps[done],
        )
    }

    around = Surroundings { before, after: ahead[index] }
    before = look_behind_end(piece, options, before)
    map = clean_piece(edit piece, options, around)
    proof rule.flat_text_splits(original, index)
    if piece is :run(_) {
      end = Size.of(end + map.cleaned_size) else text_is_too_large()
    }

    ends.push(end)
    maps.push(map)
  }

  Cleaned { pieces, maps, ends, options, originals }
}

// Hands the cleaned pieces over without copying them, and gives up the map. Tags that can't be
// copied come back this way.
pub fn Cleaned.into_pieces(take self) -> List<Piece<Tag>> {
  claim never panics
  claim identical(result, old @pieces)

  take @pieces
}

// The flat text, which is all the runs' text in a row. Objects and block edges add nothing to it,
// so search `plain_text()` instead.
pub fn Cleaned.text(self) -> Text {
  claim never panics
  claim result.bytes == rule.flat_text(@pieces)

  var flat = ""
  for piece in @pieces {
    if piece is :run(styled) { flat.add(styled.text) }
  }

  flat
}

// The text for search or export. It has the runs' text, what `stand_in` gives for each object's
// tag, and one separator between each two blocks that give any text. An object whose stand-in is
// empty is left out, as if the document had been cleaned without it.
pub fn Cleaned.plain_text(
  self,
  separator: Str = "\n",
  stand_in: fn(Tag) -> Text = default_stand_in,
) -> PlainText {
  // This is compiled again for each caller's tag and closure, so it leaves all that needs a proof
  // to functions that aren't.
  pieces = @pieces.map(piece => with_stand_in(piece, stand_in))
  make_plain_text(pieces, @maps, @originals, @options, separator)
}

// Every object's stand-in, unless you choose another: the object replacement character.
pub fn default_stand_in<Tag: Any>(_tag: Tag) -> Text { "\u{fffc}" }

// Where a byte of `text()` came from, as for showing a search hit in the original document. It's
// none if the text has no such byte.
pub fn Cleaned.origin_of(self, text_offset: Int) -> Position? {
  claim never panics
  claim (result is not none) == (0 <= text_offset < rule.flat_text(@pieces).size)

  // It's the origin of that same byte, in the cleaned run that holds it.
  claim if result is some(origin) { 0 <= origin.piece < @pieces.size }
  claim if result is some(origin) {
    offset = text_offset - rule.flat_text(@pieces[..origin.piece]).size
    0 <= offset < rule.bytes_of(@pieces[origin.piece]).size
      and origin == @to_original(Position { piece: origin.piece, offset })
  }

  if text_offset < 0 { return none }
  piece = @ends.partition_point(end => end <= text_offset)
  start = if piece == 0 { 0 } else { @ends[piece - 1] }

  // Without this, the prover takes seconds to see that no piece ends past the end of the text.
  proof rule.flat_text_splits(@pieces, piece)
  @to_original(Position { piece, offset: text_offset - start })
}

// Where the character at a cleaned position came from. The end of a run maps to just past the last
// character that it kept. It's none if the cleaned pieces have no such position.
pub fn Cleaned.to_original(self, position: Position) -> Position? {
  claim never panics

  map = try @maps.get(position.piece)
  if not 0 <= position.offset <= map.cleaned_size { return none }
  Position { ..position, offset: map.to_original(position.offset) }
}

// Where an original position is now, as for moving a caret or the ends of a comment. Whitespace
// that was removed maps to where it would have been. It's none if the original had no such
// position.
pub fn Cleaned.to_cleaned(self, position: Position) -> Position? {
  claim never panics

  map = try @maps.get(position.piece)
  if not 0 <= position.offset <= map.original_size { return none }
  Position { ..position, offset: map.to_cleaned(position.offset) }
}

// This takes more than 2^56 bytes of text, which no machine can hold.
internal fn text_is_too_large() -> never { panic("all the text is in memory, so its size fits") }

fn text_of<Tag: Any>(piece: Piece<Tag>) -> Text {
  if piece is :run(styled) { styled.text } else { "" }
}

fn clean_piece<Tag: Any>(
  edit piece: Piece<Tag>,
  options: Options,
  around: Surroundings,
) -> OffsetMap {
  proved require rule.is_possible(around.before.script, options)

  claim rule.follows_rule(old piece, options, around.before, around.after, piece, result)

  // An object or a block edge is one unit long.
  :run(styled) = edit piece else return OffsetMap.unchanged(1)
  CleanedText { text, map } = runs.clean(styled.text, styled.mode, options, around)
  styled.text = text
  map
}

// For each piece, the first thing after it that isn't a space. Working backward keeps this linear,
// however many blank runs are in a row.
fn look_ahead_from_each<Tag: Any>(pieces: [Piece<Tag>], options: Options) -> List<Ahead> {
  claim result.size == pieces.size
  claim every index, ahead in result { ahead == rule.ahead_in(pieces[index + 1..], options) }

  var after = Ahead { role: :edge }
  var found = List.filled(pieces.size, after)
  for index, piece in reverse pieces {
    invariant after == rule.ahead_in(pieces[index..], options)

    proof rule.look_ahead_splits(
      rule.piece_cells(piece, options),
      rule.document_cells(pieces[index + 1..], options),
      rule.edge_ahead,
    )
    found[index] = after
    after = match piece {
      :run(styled) => runs.look_ahead(styled.text, styled.mode, options, after)
      :object(_) => Ahead { role: :content }
      :block_edge => Ahead { role: :edge }
    }
  }

  found
}

// The piece's last character. An empty run has none, and passes `before` on.
fn look_behind_end<Tag: Any>(piece: Piece<Tag>, options: Options, before: Behind) -> Behind {
  claim result == rule.look_behind(rule.piece_cells(piece, options), before)

  match piece {
    :run(styled) => runs.look_behind(styled.text, styled.text.size, styled.mode, options, before)
    :object(_) => Behind { role: :content }
    :block_edge => Behind { role: :edge }
  }
}
