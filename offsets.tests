fn map_of(is_kept: [Bool]) -> OffsetMap {
  var map = OffsetMap.new(is_kept.size)
  for at in 0..is_kept.size {
    if is_kept[at] { map.keep(at) }
  }

  map
}

test "it agrees with a plain list of the offsets that were kept" (is_kept: List<Bool>) {
  map = map_of(is_kept)
  kept = List.filled_by(is_kept.size, at => at).filter(at => is_kept[at])
  expect map.cleaned_size == kept.size
  for cleaned, original in kept { expect map.to_original(cleaned) == original }
  expect map.to_original(kept.size) == (kept.last() else -1) + 1
  for original in 0..=is_kept.size {
    expect map.to_cleaned(original) == kept.count(at => at < original)
  }
}

test "it needs one anchor for each removal that has something after it" {
  expect map_of([true, true, true, false]).anchors.is_empty()
  expect map_of([false, false, true, true, false, false, true]).anchors.size == 2
}
