// Makes a cleaned document's plain text. Leaving an object out can bring a space up against another
// space or an edge, so the pieces that are shown get a cleaning of their own.
//
// With joining off, a run is shown as it was cleaned, since leaving an object out never brings back
// a space that was removed. With joining on, it's shown as it was in the original. Two gaps may
// come together, and a line break in either then removes both, but cleaned text no longer says
// where the breaks were.
import ./offsets { OffsetMap }
import ./plain { PlainText, RunMap, Source }
import ./plain_rule
import ./roles { Options }
import ./rule
import ./whitespace { Piece, clean, run, text_is_too_large }

// A copy of a piece in which an object's tag is its stand-in. A run needs no tag.
pub fn with_stand_in<Tag: Any>(piece: Piece<Tag>, stand_in: fn(Tag) -> Text) -> Piece<Text> {
  match piece {
    :run(styled) => run(styled.text, "", styled.mode)
    :object(tag) => :object(stand_in(tag))
    :block_edge => :block_edge
  }
}

// Takes the fields of a `Cleaned`, whose pieces have been through `with_stand_in`.
pub fn make_plain_text(
  take pieces: List<Piece<Text>>,
  maps: [OffsetMap],
  originals: [Text],
  options: Options,
  separator: Str,
) -> PlainText {
  require maps.size == pieces.size
  require not options.join_cjk_lines or originals.size == pieces.size

  spec cleaned = old pieces
  spec shown = plain_rule.shown_pieces(cleaned, originals, options)

  claim never panics except [text_is_too_large, maps_disagree]
  claim if rule.flat_text(shown).size <= 1 << 56 { text_is_too_large never called }
  claim if (every index, map in maps { map.cleaned_size == rule.length_of(cleaned[index]) }) {
    maps_disagree never called
  }

  claim plain_rule.is_laid_out(result, plain_rule.cleaned_parts(shown, options), separator.bytes)
  claim every index, source in result.sources {
    (source is :run(_)) == (cleaned[index] is :run(_))
      and if source is :run(map) {
        plain_rule.is_map_of(map.second, shown, options, index)
          and if options.join_cjk_lines {
            map.first.origins == range_list(0, originals[index].size)
              and map.first.original_size == originals[index].size
          } else {
            identical(map.first, maps[index])
          }
      }
  }

  is_run = pieces.map(piece => piece is :run(_))
  change_to_shown(edit pieces, originals, options)
  document = clean(pieces, options.trim_lines, options.join_cjk_lines)
  sources = List.filled_by(maps.size, index => {
    if not is_run[index] { return Source.unit }
    if options.join_cjk_lines {
      run_source(OffsetMap.unchanged(originals[index].size), document.maps[index])
    } else {
      run_source(maps[index], document.maps[index])
    }
  })

  plain.lay_out(document.pieces, sources, separator)
}

fn change_to_shown(edit pieces: List<Piece<Text>>, originals: [Text], options: Options) {
  require not options.join_cjk_lines or originals.size == pieces.size

  claim pieces == plain_rule.shown_pieces(old pieces, originals, options)

  if options.join_cjk_lines {
    for index, edit piece in pieces {
      if edit piece is :run(styled) { styled.text = originals[index] }
    }
  }

  for edit piece in pieces {
    // An empty run keeps the object's index, and has no effect on its neighbors.
    if piece is :object(stand_in) and stand_in.is_empty() { piece = run("", "") }
  }
}

inline fn run_source(take first: OffsetMap, take second: OffsetMap) -> Source {
  if second.original_size != first.cleaned_size { maps_disagree() }
  :run(RunMap { first, second })
}

fn maps_disagree() -> never { panic("a run's first map leads to the text that's shown") }
