// A set of the pack's blocks, kept as unbroken stretches, so that a piece can find one to fit in.
must only panic explicitly

import sorted { SortedMap }
import ./bundle { Extent, block_size }

// The blocks from `start` up to `end`, which isn't one of them.
pub data Stretch { start: Size, end: Size }

pub spec fn Stretch.has(self, block: Int) -> Bool { @start <= block < @end }

// The blocks that some bytes have to themselves.
pub fn blocks_of(extent: Extent) -> Stretch {
  Stretch { start: extent.at / block_size, end: (extent.at + extent.size).ceil_div(block_size) }
}

// Each stretch is kept twice: as its start under its end, and as its size and its end.
pub type Room { by_end: SortedMap<Int, Size>, by_size: SortedMap<(Int, Int), ()> }
  claim @by_end.is_valid() and @by_size.is_valid()
  claim every entry in @by_end.entries() {
    entry.value < entry.key <= 1 << 56 and @by_size.has((entry.key - entry.value, entry.key))
  }
  claim every entry in @by_size.entries() { @by_end.get(entry.key.1) == entry.key.1 - entry.key.0 }

  // No two stretches touch, or they would be one.
  claim every a in @by_end.entries() {
    every b in @by_end.entries() { a.key >= b.key or a.key < b.value }
  }

pub fn Room.new() -> Room {
  claim every block: Int { not result.has(block) }

  Room { by_end: SortedMap.new(), by_size: SortedMap.new() }
}

pub spec fn Room.has(self, block: Int) -> Bool {
  any entry in @by_end.entries() { entry.value <= block < entry.key }
}

// Returns the first stretch that ends at `block` or later.
pub fn Room.first_from(self, block: Int) -> Stretch? {
  claim if result is some(found) { found.start < found.end and block <= found.end }
  claim every other: Int {
    if block <= other + 1 and (result is none or (result is some(found) and other < found.end)) {
      @has(other) == (result is some(found) and found.has(other))
    }
  }

  entry = try @by_end.iter().at_least(block).first()
  Stretch { start: entry.value, end: entry.key }
}

// Returns that many blocks, from the start of the smallest stretch that has enough.
pub fn Room.find(self, count: Size) -> Stretch? {
  claim if result is some(found) {
    found.end - found.start == count and every block in found.start..found.end { @has(block) }
  }

  // It only finds none if no run of the set's blocks is that long.
  claim if result is none and count > 0 {
    every start: Int {
      any block in start..start + count { not @has(block) }
    }
  }

  smallest = @by_size.iter().at_least((count, 0)).first() else {
    prove every entry in @by_end.entries() {
      entry.key - entry.value < count and not @has(entry.key)
    }

    return none
  }

  (size, end) = smallest.key
  Stretch { start: end - size, end: end - size + count }
}

pub fn Room.add(edit self, added: Stretch) {
  claim every block: Int { @has(block) == ((old self).has(block) or added.has(block)) }

  if added.start >= added.end { return }
  var joined = added
  while @first_from(joined.start) is some(next) and next.start <= joined.end {
    invariant every block: Int {
      (@has(block) or joined.has(block)) == ((old self).has(block) or added.has(block))
    }

    @take_out(next)
    joined = Stretch { start: min(joined.start, next.start), end: max(joined.end, next.end) }
  }

  @put_in(joined)
}

pub fn Room.remove(edit self, removed: Stretch) {
  claim every block: Int {
    @has(block) == ((old self).has(block) and not removed.has(block))
  }

  if removed.start >= removed.end { return }
  while @first_from(removed.start + 1) is some(next) and next.start < removed.end {
    invariant every block: Int {
      if removed.has(block) {
        not @has(block) or (old self).has(block)
      } else {
        @has(block) == (old self).has(block)
      }
    }

    @take_out(next)
    if next.start < removed.start { @put_in(Stretch { start: next.start, end: removed.start }) }
    if removed.end < next.end { @put_in(Stretch { start: removed.end, end: next.end }) }
  }
}

fn Room.put_in(edit self, stretch: Stretch) {
  proved require stretch.start < stretch.end
  proved require every entry in @by_end.entries() {
    entry.key < stretch.start or stretch.end < entry.value
  }

  claim every block: Int { @has(block) == ((old self).has(block) or stretch.has(block)) }

  _ = @by_end.put(stretch.end, stretch.start)
  _ = @by_size.put((stretch.end - stretch.start, stretch.end), ())
}

fn Room.take_out(edit self, stretch: Stretch) {
  proved require @by_end.get(stretch.end) == stretch.start
  claim every block: Int {
    @has(block) == ((old self).has(block) and not stretch.has(block))
  }

  _ = @by_end.remove(stretch.end)
  _ = @by_size.remove((stretch.end - stretch.start, stretch.end))
}
