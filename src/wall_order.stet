// Turns the two main arrays into a list of lots in wall order.
//
// Writing each lot straight to its position would miss the cache every time, and couldn't be shared
// among the cores. So each chunk of the arrays is first sorted by section of the wall, in place,
// and then each section collects its lots from all of the chunks.
part proofs/wall_order

import parallel
import ./bit_list
import ./color { Swatch }
import ./pins { Pins, has_every_pin, page_size }

const chunk_size = 1 << 15
const most_sections = 128

// Stays wherever no tile arrives, for the final check to find.
const missing = u32.max_value()

// A pair has a lot in place of a color, and its id is a position.
inline fn pair_of(tile: Swatch, position: Swatch) -> Swatch {
  claim lot_in(result) == tile.id() and result.id() == position.id()

  Swatch((u64(tile.id()) << 32) | u64(position.id()))
}

inline fn lot_in(pair: Swatch) -> u32 { u32(u64(pair) >> 32) }

// Overwrites the tiles with pairs, in order of section. Returns where each section's pairs start.
// It's the same counting sort as `sort_chunk` in names.stet, which explains the offsets in
// `starts`.
fn sort_chunk(edit tiles: [Swatch], edit positions: [Swatch], section_bits: SectionBits) -> Starts {
  require tiles.size == positions.size
  claim is_sorted_chunk(tiles, result, pairs_of(old tiles, old positions), section_bits)

  spec pairs = pairs_of(tiles, positions)
  var starts: Starts = [0; most_sections + 2]
  for i, edit position in positions {
    invariant every j, item in positions {
      item == if j < i { pairs[j] } else { (old positions)[j] }
    }

    invariant every j in 0..i { section_of(pairs[j], section_bits) < most_sections }
    invariant every at, count in starts {
      count == in_section(pairs[..i], at - 2, section_bits).size
    }

    proof section_grows(pairs, i, section_bits)
    starts[(position.id() >> section_bits) + 2] += 1
    position = pair_of(tiles[i], position)
  }

  for section in 2..starts.size {
    invariant every at, count in starts {
      count
        == if at < section {
          start_of(pairs, at - 1, section_bits)
        } else {
          in_section(pairs, at - 2, section_bits).size
        }
    }

    starts[section] += starts[section - 1]
  }

  proof starts_rise(pairs, section_bits, most_sections)
  for i, pair in positions {
    invariant starts[0] == 0
    invariant every section in 0..most_sections {
      has_section(tiles, starts[section + 1], pairs, i, section, section_bits)
    }

    spec (earlier, earlier_starts) = (tiles, starts)
    edit next = starts[(pair.id() >> section_bits) + 1]
    tiles[next] = pair
    next += 1
    prove every section in 0..most_sections {
      has_section(tiles, starts[section + 1], pairs, i + 1, section, section_bits)
    } by {
      pair_is_placed(earlier, earlier_starts, pairs, i, section, section_bits)
    }
  }

  prove every section in 0..most_sections + 1 {
    starts[section] == start_of(pairs, section, section_bits)
  }

  starts
}

type Starts = [u32; most_sections + 2]

// A section has 2^bits positions, and is made of whole pages of pins.
type SectionBits = Int where 6 <= it < 32

fn sort_chunks(
  edit tiles: [Swatch],
  take positions: List<Swatch>,
  section_bits: SectionBits,
) -> List<Starts> {
  require tiles.size == positions.size
  claim is_sorted(tiles, result, pairs_of(old tiles, positions), section_bits)

  spec original = positions
  var scratch = positions
  var starts = List<Starts>.filled(tiles.size.ceil_div(chunk_size), [0; most_sections + 2])
  parallel.each_index(starts.size, chunk => {
    invariant every i in chunk * chunk_size..tiles.size {
      tiles[i] == (old tiles)[i] and scratch[i] == original[i]
    }

    invariant every done in 0..chunk {
      is_sorted_chunk(
        chunk_of(tiles, done),
        starts[done],
        chunk_of(pairs_of(old tiles, original), done),
        section_bits,
      )
    }

    spec earlier = tiles
    prove pairs_of(chunk_of(tiles, chunk), chunk_of(scratch, chunk))
      == chunk_of(pairs_of(old tiles, original), chunk)
    starts[chunk] = sort_chunk(
      edit tiles.chunk_up_to(chunk, chunk_size),
      edit scratch.chunk_up_to(chunk, chunk_size),
      section_bits,
    )

    prove every done in 0..chunk { chunk_of(tiles, done) == chunk_of(earlier, done) }
  })

  starts
}

// Fills in the section that starts at the position `first`. `wall` is what it should come to.
fn collect_section(
  pairs: [Swatch],
  starts: [Starts],
  section: Size,
  fixed: Pins,
  first: Size,
  edit part: [u32],
  wall: ProofOnly<List<u32>>,
) {
  proved require section < most_sections
    and first % page_size == 0
    and first + part.size <= wall.size
  proved require wall.size == fixed.position_count and has_every_pin(wall, fixed)
  proved require has_pairs_for(pairs, starts, section, first, first + part.size, wall, fixed)
  claim every i, lot in part { lot == wall[first + i] }

  part.fill(missing)
  for chunk, bounds in starts {
    invariant every done in 0..chunk {
      every pair in found_in(pairs, starts, done, section) { is_set(part, first, pair.id(), wall) }
    }

    found = pairs.chunk_up_to(chunk, chunk_size)[bounds[section]..bounds[section + 1]]
    prove found == found_in(pairs, starts, chunk, section)
    for i, pair in found {
      invariant every j in 0..i { is_set(part, first, found[j].id(), wall) }

      part[pair.id() - first] = lot_in(pair)
    }
  }

  for position in fixed.in_pages(first / page_size, (first + part.size).ceil_div(page_size)) {
    invariant every i, lot in part {
      lot == wall[first + i]
        or (bit_list.has(fixed.pinned, first + i) and first + i >= _rest.reached)
    }

    part[position - first] = fixed.pinned_lot(position)
  }
}

// The wall has each pinned tile at its pin, and each other tile in the position that had its index.
pub spec fn is_placed(wall: [u32], tiles: [Swatch], positions: [Swatch], fixed: Pins) -> Bool {
  wall.size == fixed.position_count
    and tiles.size == positions.size
    and has_every_pin(wall, fixed)
    and every i, position in positions { wall.get(position.id()) == tiles[i].id() }
}

// The positions' memory is free again before the result takes any.
pub fn place_lots(
  take tiles: List<Swatch>,
  take positions: List<Swatch>,
  fixed: Pins,
) -> List<u32> {
  require tiles.size == positions.size
  proved require is_permutation(color.ids_of(positions), fixed.free_positions())
  claim is_placed(result, tiles, positions, fixed)

  wall: ProofOnly<List<u32>> = proof_only(wall_of(tiles, positions, fixed))
  spec made = pairs_of(tiles, positions)
  proof wall_is_placed(tiles, positions, fixed)
  section_bits: SectionBits = max((fixed.position_count / most_sections).bit_width(), 6)
  var pairs = tiles
  starts = sort_chunks(edit pairs, positions, section_bits)
  var lots = List.filled(fixed.position_count, u32(0))
  lots.parallel_chunks(1 << section_bits, (first, edit part) => {
    invariant every i in 0..min(first, lots.size) { lots[i] == wall[i] }

    section = first >> section_bits
    proof section_is_found(
      pairs,
      starts,
      made,
      section_bits,
      section,
      first,
      first + part.size,
      wall,
      fixed,
    )
    collect_section(pairs, starts, section, fixed, first, edit part, wall)
  })

  prove lots == wall
  lots
}
