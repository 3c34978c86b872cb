// Why each tile is still with its position, once the pairs have been sorted and collected.
part of wall_order

spec fn pairs_of(tiles: [Swatch], positions: [Swatch]) -> [Swatch] {
  opaque

  require tiles.size == positions.size
  claim result.size == tiles.size
  claim every i, pair in result { pair == pair_of(tiles[i], positions[i]) }

  range_list(0, tiles.size).map(i => pair_of(tiles[i], positions[i]))
}

spec fn section_of(pair: Swatch, bits: SectionBits) -> Int { pair.id() >> bits }

spec fn in_section(pairs: [Swatch], section: Int, bits: SectionBits) -> [Swatch] {
  opaque

  pairs.filter(pair => section_of(pair, bits) == section)
}

spec fn start_of(pairs: [Swatch], section: Int, bits: SectionBits) -> Int {
  decreases section
  claim result >= 0

  if section <= 0 {
    0
  } else {
    start_of(pairs, section - 1, bits) + in_section(pairs, section - 1, bits).size
  }
}

proof fn section_grows(pairs: [Swatch], i: Int, bits: SectionBits) {
  require 0 <= i < pairs.size
  claim every section in -2..most_sections {
    in_section(pairs[..i + 1], section, bits)
      == in_section(pairs[..i], section, bits)
        + if section_of(pairs[i], bits) == section { [pairs[i]] } else { [] }
  }
}

proof fn starts_rise(pairs: [Swatch], bits: SectionBits, section: Int) {
  require section >= 0
  decreases section
  claim start_of(pairs, section, bits) == pairs.count(pair => section_of(pair, bits) < section)
  claim every earlier in 0..section + 1 {
    start_of(pairs, earlier, bits) <= start_of(pairs, section, bits) <= pairs.size
  }

  if section > 0 { starts_rise(pairs, bits, section - 1) }
}

// A section's part of `sorted` ends at `end` so far, and has those of the first `count` pairs.
spec fn has_section(
  sorted: [Swatch],
  end: Int,
  pairs: [Swatch],
  count: Int,
  section: Int,
  bits: SectionBits,
) -> Bool {
  start = start_of(pairs, section, bits)
  0 <= count <= pairs.size
    and start <= end <= sorted.size
    and sorted[start..end] == in_section(pairs[..count], section, bits)
}

proof fn pair_is_placed(
  sorted: [Swatch],
  ends: Starts,
  pairs: [Swatch],
  i: Int,
  section: Int,
  bits: SectionBits,
) {
  require 0 <= i < pairs.size, 0 <= section < most_sections

  spec own = section_of(pairs[i], bits)

  require own < most_sections, ends[own + 1] < sorted.size
  require has_section(sorted, ends[section + 1], pairs, i, section, bits)
  require has_section(sorted, ends[own + 1], pairs, i, own, bits)

  claim has_section(
    sorted.with_item_at(ends[own + 1], pairs[i]),
    ends[section + 1] + Int(section == own),
    pairs,
    i + 1,
    section,
    bits,
  )

  starts_rise(pairs, bits, max(section, own))
  prove start_of(pairs, own, bits) <= ends[own + 1] < start_of(pairs, own + 1, bits)
  prove ends[section + 1] <= start_of(pairs, section + 1, bits)
}

spec fn is_sorted_chunk(
  sorted: [Swatch],
  starts: Starts,
  pairs: [Swatch],
  bits: SectionBits,
) -> Bool {
  opaque

  every section in 0..most_sections {
    starts[section] <= starts[section + 1] <= sorted.size
      and sorted[starts[section]..starts[section + 1]] == in_section(pairs, section, bits)
  }
}

spec fn chunk_of(items: [Swatch], chunk: Int) -> [Swatch] {
  require chunk >= 0

  items[min(chunk * chunk_size, items.size)..min(chunk * chunk_size + chunk_size, items.size)]
}

spec fn is_sorted(sorted: [Swatch], starts: [Starts], pairs: [Swatch], bits: SectionBits) -> Bool {
  starts.size == pairs.size.ceil_div(chunk_size) and every chunk, bounds in starts {
    is_sorted_chunk(chunk_of(sorted, chunk), bounds, chunk_of(pairs, chunk), bits)
  }
}

// A section's pairs in a sorted chunk.
spec fn found_in(sorted: [Swatch], starts: [Starts], chunk: Int, section: Int) -> [Swatch] {
  opaque

  require 0 <= chunk < starts.size, 0 <= section < most_sections

  (items, from, to) = (chunk_of(sorted, chunk), starts[chunk][section], starts[chunk][section + 1])
  if from <= to <= items.size { items[from..to] } else { [] }
}

spec fn is_set(part: [u32], first: Int, position: Int, wall: [u32]) -> Bool {
  0 <= position - first < part.size and wall.get(position) == part[position - first]
}

// A section's pairs agree with the wall, and there's one for each position that isn't pinned.
spec fn has_pairs_for(
  sorted: [Swatch],
  starts: [Starts],
  section: Int,
  first: Int,
  end: Int,
  wall: [u32],
  fixed: Pins,
) -> Bool {
  0 <= section < most_sections
    and (every chunk in 0..starts.size {
      every pair in found_in(sorted, starts, chunk, section) { wall.get(pair.id()) == lot_in(pair) }
    })
    and every position in first..end {
      bit_list.has(fixed.pinned, position) or any chunk in 0..starts.size {
        any pair in found_in(sorted, starts, chunk, section) { pair.id() == position }
      }
    }
}

spec fn are_pairs_of(pairs: [Swatch], wall: [u32], fixed: Pins) -> Bool {
  (every pair in pairs { wall.get(pair.id()) == lot_in(pair) })
    and every position in 0..fixed.position_count {
      bit_list.has(fixed.pinned, position) or any pair in pairs { pair.id() == position }
    }
}

proof fn chunk_is_found(
  sorted: [Swatch],
  starts: [Starts],
  pairs: [Swatch],
  bits: SectionBits,
  chunk: Int,
  section: Int,
) {
  require is_sorted(sorted, starts, pairs, bits),
    0 <= chunk < starts.size,
    0 <= section < most_sections
  claim found_in(sorted, starts, chunk, section)
    == chunk_of(pairs, chunk).filter(pair => section_of(pair, bits) == section)
}

proof fn section_is_found(
  sorted: [Swatch],
  starts: [Starts],
  pairs: [Swatch],
  bits: SectionBits,
  section: Int,
  first: Int,
  end: Int,
  wall: [u32],
  fixed: Pins,
) {
  require is_sorted(sorted, starts, pairs, bits), are_pairs_of(pairs, wall, fixed)
  require 0 <= section < most_sections,
    first == section * (1 << bits),
    end <= min(first + (1 << bits), fixed.position_count)
  claim has_pairs_for(sorted, starts, section, first, end, wall, fixed)

  prove every chunk in 0..starts.size {
    every pair in found_in(sorted, starts, chunk, section) { wall.get(pair.id()) == lot_in(pair) }
  } by {
    chunk_is_found(sorted, starts, pairs, bits, chunk, section)
  }

  prove every i, wanted in pairs {
    if first <= wanted.id() < end {
      found_in(sorted, starts, i / chunk_size, section).has(wanted)
    }
  } by {
    chunk_is_found(sorted, starts, pairs, bits, i / chunk_size, section)
  }
}

// What the result has to be.
spec fn wall_of(tiles: [Swatch], positions: [Swatch], fixed: Pins) -> [u32] {
  opaque

  claim result.size == fixed.position_count
  claim every position, lot in result { lot == lot_for(tiles, positions, fixed, position) }

  range_list(0, fixed.position_count).map(position => lot_for(tiles, positions, fixed, position))
}

spec fn lot_for(tiles: [Swatch], positions: [Swatch], fixed: Pins, position: Int) -> u32 {
  if fixed.pin_at(position) != -1 { return u32(fixed.pin_at(position)) }
  at = positions.find_where(each => each.id() == position) else return missing
  (tiles.get(at) else Swatch(0)).id()
}

proof fn free_positions_are_distinct(fixed: Pins, end: Int) {
  require end >= 0
  decreases end

  spec free = range_list(0, end).filter(position => not bit_list.has(fixed.pinned, position))
  claim free.all_distinct(position => position) and every position in free {
    0 <= position < end and not bit_list.has(fixed.pinned, position)
  }

  claim free.size == end - bit_list.count_before(fixed.pinned, end)
  claim every position in 0..end { bit_list.has(fixed.pinned, position) or free.has(position) }

  if end > 0 { free_positions_are_distinct(fixed, end - 1) }
}

proof fn wall_is_placed(tiles: [Swatch], positions: [Swatch], fixed: Pins) {
  spec ids = color.ids_of(positions)
  spec wall = wall_of(tiles, positions, fixed)

  require tiles.size == positions.size, is_permutation(ids, fixed.free_positions())

  claim is_placed(wall, tiles, positions, fixed)
  claim are_pairs_of(pairs_of(tiles, positions), wall, fixed)

  free_positions_are_distinct(fixed, fixed.position_count)
  permutation_distinct(ids, fixed.free_positions(), id => id)
  prove every i, position in positions {
    ids[i] == position.id() and pairs_of(tiles, positions)[i].id() == ids[i]
  }

  prove every i, position in positions {
    positions.find_where(each => each.id() == position.id()) == i
  }

  prove every i, position in positions { wall.get(position.id()) == tiles[i].id() }
  prove every position in 0..fixed.position_count {
    bit_list.has(fixed.pinned, position) or ids.has(position)
  }
}
