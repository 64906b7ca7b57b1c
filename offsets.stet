// Maps byte offsets between a text and what's left of it after some bytes were removed.

// Marks the first byte that was kept after a removal, by its offset in each text.
type Anchor { cleaned: Size, original: Size }

// It has one anchor for each removal, so a text that lost nothing needs no memory.
pub type OffsetMap {
  anchors: List<Anchor>,
  pub readonly original_size: Size,
  pub readonly cleaned_size: Size,
  // The offset just past the last byte that was kept, in the original.
  kept_end: Size,
}

// A map in which nothing has been kept yet.
pub fn OffsetMap.new(original_size: Size) -> OffsetMap {
  OffsetMap { anchors: [], original_size, cleaned_size: 0, kept_end: 0 }
}

// Records that this byte of the original is the next one in the cleaned text.
pub fn OffsetMap.keep(edit self, original: Size) {
  require @kept_end <= original < @original_size

  if original > @kept_end { @anchors.push(Anchor { cleaned: @cleaned_size, original }) }
  @cleaned_size += 1
  @kept_end = original + 1
}

// Where a cleaned byte came from. The end of the text maps to just past the last byte that was
// kept.
pub fn OffsetMap.to_original(self, cleaned: Size) -> Size {
  require cleaned <= @cleaned_size

  anchor = @last_of_first(@anchors.partition_point(each => each.cleaned <= cleaned))
  anchor.original + (cleaned - anchor.cleaned)
}

// Where an original byte went. One that was removed maps to the place where it would have been.
pub fn OffsetMap.to_cleaned(self, original: Size) -> Size {
  require original <= @original_size

  passed = @anchors.partition_point(each => each.original <= original)
  anchor = @last_of_first(passed)
  next_removal = @anchors.get(passed)?.cleaned else @cleaned_size
  min(anchor.cleaned + (original - anchor.original), next_removal)
}

// The last of the first `count` anchors. Before any of them, the two texts start together.
fn OffsetMap.last_of_first(self, count: Size) -> Anchor {
  if count == 0 { Anchor { cleaned: 0, original: 0 } } else { @anchors[count - 1] }
}
