// Turns the two main arrays into a list of lots in wall order.
//
// Writing each lot straight to its position would miss the cache every time, and couldn't be shared
// among the cores. So each chunk of the arrays is first sorted by section of the wall, in place,
// and then each section collects its lots from all of the chunks.
import parallel
import ./color { Swatch }
import ./pins { Pins, page_size }

const chunk_size = 1 << 15
const most_sections = 128

// Stays wherever no tile arrives, for the final check to find.
const missing = u32.max_value()

// Overwrites the tiles with pairs of a lot and its position, in order of section. Returns where
// each section's pairs start.
fn sort_chunk(edit tiles: [Swatch], edit positions: [Swatch], section_bits: SectionBits) -> Starts {
  require tiles.size == positions.size

  var starts: Starts = [0; most_sections + 2]
  for i, edit position in positions {
    starts[(position.id() >> section_bits) + 2] += 1
    position = Swatch((u64(tiles[i].id()) << 32) | u64(position.id()))
  }

  for section in 2..starts.size { starts[section] += starts[section - 1] }
  for pair in positions {
    edit next = starts[(pair.id() >> section_bits) + 1]
    tiles[next] = pair
    next += 1
  }

  starts
}

type Starts = [u32; most_sections + 2]

// A section has 2^bits positions, and is made of whole pages of pins.
type SectionBits = Int where 6 <= it < 32

// The positions' memory is free again before the result takes any.
pub fn place_lots(
  take tiles: List<Swatch>,
  take positions: List<Swatch>,
  fixed: Pins,
) -> List<u32> {
  require tiles.size == positions.size

  area = tiles.size + fixed.count
  section_bits: SectionBits = max((area / most_sections).bit_width(), 6)
  var pairs = tiles
  starts = sort_chunks(edit pairs, positions, section_bits)
  var lots = List.filled(area, u32(0))
  lots.parallel_chunks(1 << section_bits, (first, edit part) => {
    section = first >> section_bits
    part.fill(missing)
    for chunk, bounds in starts {
      for pair in pairs.chunk_up_to(chunk, chunk_size)[bounds[section]..bounds[section + 1]] {
        part[pair.id() - first] = u32(u64(pair) >> 32)
      }
    }

    for position in fixed.in_pages(first / page_size, (first + part.size).ceil_div(page_size)) {
      part[position - first] = fixed.pinned_lot(position)
    }
  })

  lots
}

fn sort_chunks(
  edit tiles: [Swatch],
  take positions: List<Swatch>,
  section_bits: SectionBits,
) -> List<Starts> {
  var scratch = positions
  var starts = List<Starts>.filled(tiles.size.ceil_div(chunk_size), [0; most_sections + 2])
  parallel.each_index(starts.size, chunk => {
    starts[chunk] = sort_chunk(
      edit tiles.chunk_up_to(chunk, chunk_size),
      edit scratch.chunk_up_to(chunk, chunk_size),
      section_bits,
    )
  })

  starts
}
