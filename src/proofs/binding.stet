// The bytes that a volume's jottings are bound into, and why its changes read back from them.
part of volume

// Its second byte has only a rank, and whether it undoes.
spec fn is_well_formed(jotting: Jotting) -> Bool { u8.wrap(jotting >> 8) < 1 << value_shift }

spec fn jotted_effect(jotting: Jotting) -> (Cell, u32)? {
  if u8.wrap(jotting) < cell_count {
    (cell_at(u8.wrap(jotting)), u32(value(jotting)))
  } else {
    none
  }
}

spec fn tag_of(jotting: Jotting) -> u8 {
  tag = u8.wrap(jotting)
  if tag >= commit_tag { tag | u8.wrap(jotting >> 8) } else { tag }
}

spec fn detail_of(jotting: Jotting) -> u8 {
  u8.wrap(jotting >> 8) | u8(min(value(jotting), large) << value_shift)
}

spec fn changes_among(jottings: [Jotting]) -> [Jotting] {
  jottings.filter(jotting => u8.wrap(jotting) < cell_count)
}

spec fn large_values(changes: [Jotting]) -> [u8] {
  changes.filter(jotting => value(jotting) >= large).map(jotting => value(jotting))
}

spec fn tags_of(jottings: [Jotting]) -> [u8] { jottings.map(jotting => tag_of(jotting)) }

spec fn details_of(jottings: [Jotting]) -> [u8] {
  changes_among(jottings).map(jotting => detail_of(jotting))
}

spec fn values_of(jottings: [Jotting]) -> [u8] { large_values(changes_among(jottings)) }

spec fn is_bound_up_to(
  bytes: [u8],
  jottings: [Jotting],
  count: Int,
  detail_at: Int,
  value_at: Int,
) -> Bool {
  values_from = jottings.size + details_of(jottings).size
  0 <= count <= jottings.size <= detail_at <= values_from <= value_at <= bytes.size
    and bytes[..count] == tags_of(jottings[..count])
    and bytes[jottings.size..detail_at] == details_of(jottings[..count])
    and bytes[values_from..value_at] == values_of(jottings[..count])
}

proof fn parts_join(jottings: [Jotting], from: Int, to: Int) {
  require 0 <= from <= to <= jottings.size

  spec (first, second) = (jottings[..from], jottings[from..to])
  claim tags_of(jottings[..to]) == tags_of(first) + tags_of(second)
  claim details_of(jottings[..to]) == details_of(first) + details_of(second)
  claim values_of(jottings[..to]) == values_of(first) + values_of(second)
}

proof fn counts_agree(jottings: [Jotting]) {
  require every jotting in jottings { is_well_formed(jotting) }
  decreases jottings.size
  claim changes_in(tags_of(jottings)) == details_of(jottings).size
  claim large_in(details_of(jottings)) == values_of(jottings).size

  if jottings.size > 0 {
    counts_agree(jottings[..jottings.size - 1])
    parts_join(jottings, jottings.size - 1, jottings.size)
    one_is_bound(jottings[jottings.size - 1])
  }
}

proof fn one_is_bound(jotting: Jotting) {
  require is_well_formed(jotting)

  spec is_change = u8.wrap(jotting) < cell_count
  claim if is_change { tag_of(jotting) == u8.wrap(jotting) } else { tag_of(jotting) >= cell_count }
  claim detail_of(jotting) >> value_shift == min(value(jotting), large)
  claim (detail_of(jotting) >= large << value_shift) == (value(jotting) >= large)
  claim details_of([jotting]) == if is_change { [detail_of(jotting)] } else { [] }
  claim values_of([jotting])
    == if is_change and value(jotting) >= large { [value(jotting)] } else { [] }
}

proof fn change_reads_back(jottings: [Jotting], index: Int) {
  require 0 <= index < jottings.size, every jotting in jottings { is_well_formed(jotting) }
  claim read_effect(tags_of(jottings), details_of(jottings), values_of(jottings), index)
    == jotted_effect(jottings[index])

  earlier = jottings[..index]
  counts_agree(earlier)
  one_is_bound(jottings[index])
  parts_join(jottings, index, index + 1)
  parts_join(jottings, index + 1, jottings.size)
}

proof fn changes_read_back(volume: Volume, jottings: [Jotting]) {
  require every jotting in jottings { is_well_formed(jotting) }
  require volume.record_count == jottings.size, volume.change_count == details_of(jottings).size
  require volume.bytes == tags_of(jottings) + details_of(jottings) + values_of(jottings)
  claim every index, jotting in jottings { volume.effect_at(index) == jotted_effect(jotting) }

  prove every index, jotting in jottings { volume.effect_at(index) == jotted_effect(jotting) } by {
    change_reads_back(jottings, index)
  }
}
