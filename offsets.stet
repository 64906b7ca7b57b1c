// Maps byte offsets between a text and what's left of it after some bytes were removed.

// Marks the first byte that was kept after a removal, by its offset in each text.
type Anchor { cleaned: Size, original: Size }

// It has one anchor for each removal, so a text that lost nothing needs no memory.
pub type OffsetMap {
  anchors: List<Anchor>,
  pub readonly original_size: Size,
  pub readonly cleaned_size: Size,
  // The offset just past the last byte that was kept, in the original.
  kept_end: Size,
  // The original offset of each cleaned byte, which is what the anchors stand for.
  pub readonly origins: ProofOnly<List<Size>>,
} where cleaned_size <= kept_end
  claim @origins.size == @cleaned_size and @cleaned_size <= @kept_end <= @original_size
  claim @kept_end == if @cleaned_size == 0 { 0 } else { @origins[@cleaned_size - 1] + 1 }
  claim every i in 0..@origins.size { i <= @origins[i] < @kept_end }
  claim every i in 0..@origins.size {
    every j in 0..i { @origins[j] < @origins[i] }
  }
  claim are_anchors_of(@anchors, @origins)

// Each anchor is true, and from one anchor up to the next, nothing was removed.
spec fn are_anchors_of(anchors: [Anchor], origins: [Size]) -> Bool {
  (every anchor in anchors {
    anchor.cleaned < origins.size and origins[anchor.cleaned] == anchor.original
  })
    and (every i in 0..anchors.size {
      every j in 0..i { anchors[j].cleaned < anchors[i].cleaned }
    })
    and every count in 0..=anchors.size {
      every at in 0..origins.size {
        if (count == 0 or anchors[count - 1].cleaned <= at)
            and (count == anchors.size or at < anchors[count].cleaned) {
          origins[at] - at
            == if count == 0 { 0 } else { anchors[count - 1].original - anchors[count - 1].cleaned }
        }
      }
    }
}

// A map in which nothing has been kept yet.
pub fn OffsetMap.new(original_size: Size) -> OffsetMap {
  claim result.origins.size == 0 and result.original_size == original_size

  OffsetMap { anchors: [], original_size, cleaned_size: 0, kept_end: 0, origins: proof_only([]) }
}

// A map for a text that lost nothing.
pub fn OffsetMap.unchanged(size: Size) -> OffsetMap {
  claim result.origins == range_list(0, size) and result.original_size == size

  OffsetMap {
    anchors: [],
    original_size: size,
    cleaned_size: size,
    kept_end: size,
    origins: proof_only(range_list(0, size)),
  }
}

// Records that this byte of the original is the next one in the cleaned text.
pub fn OffsetMap.keep(edit self, original: Size) {
  require @kept_end <= original < @original_size

  claim @origins == old @origins + [original] and @original_size == old @original_size

  if original > @kept_end { @anchors.push(Anchor { cleaned: @cleaned_size, original }) }
  @kept_end = original + 1
  @cleaned_size += 1
  @origins = proof_only(@origins + [original])
}

// Where a cleaned byte came from. The end of the text maps to just past the last byte that was
// kept.
pub fn OffsetMap.to_original(self, cleaned: Size) -> Size {
  require cleaned <= @cleaned_size

  claim if cleaned < @cleaned_size { result == @origins[cleaned] } else { result == @kept_end }

  anchor = @last_of_first(@anchors.partition_point(each => each.cleaned <= cleaned))
  anchor.original + (cleaned - anchor.cleaned)
}

// Where an original byte went. One that was removed maps to the place where it would have been.
pub fn OffsetMap.to_cleaned(self, original: Size) -> Size {
  require original <= @original_size

  // The bytes before the result are just those that came from before `original`.
  claim result <= @cleaned_size
  claim every at in 0..@cleaned_size { (at < result) == (@origins[at] < original) }

  passed = @anchors.partition_point(each => each.original <= original)
  anchor = @last_of_first(passed)
  next_removal = @anchors.get(passed)?.cleaned else @cleaned_size
  min(anchor.cleaned + (original - anchor.original), next_removal)
}

// The last of the first `count` anchors. Before any of them, the two texts start together.
fn OffsetMap.last_of_first(self, count: Size) -> Anchor {
  require count <= @anchors.size

  if count == 0 { Anchor { cleaned: 0, original: 0 } } else { @anchors[count - 1] }
}
