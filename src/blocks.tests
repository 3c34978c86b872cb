import ./plain_refine

// Each block's indexes, found from the runs of spans of this many blocks.
fn members_by_runs(blocks: Blocks, span_size: Int) -> List<List<Int>> {
  count = blocks.region_count() * blocks.strip_size
  var members = List.filled(count, List<Int>())
  for first in 0..count by span_size {
    span = blocks.span(first, min(span_size, count - first))
    for strip in 0..blocks.strips_used(span) {
      for Run { done, place, size } in blocks.runs(span, strip) {
        for at in place..min(place + size, blocks.item_count) {
          members[first + done + at - place].push((at + blocks.rotation) % blocks.item_count)
        }
      }
    }
  }

  members
}

test "a round's blocks hold each index exactly once" {
  size = each(1, 2, 63, 64, 65, 511, 513, 4097, 33_000)
  blocks = Blocks.for_round(size, each(0..5))
  members = members_by_runs(blocks, 16)
  var seen = List.filled(size, 0)
  for index in members.flatten() { seen[index] += 1 }
  expect seen.all(times => times == 1)
  expect members
    == List.filled_by(plain_refine.block_count(blocks), i => plain_refine.members(blocks, i))
}
