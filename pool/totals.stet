// How many items a pool holds, and how large they are all together.

must only panic explicitly

import ./item { ItemSize, TotalSize, max_total_size }

pub type Totals {
  pub readonly count: TotalSize,
  pub readonly size: TotalSize,
  pub readonly reserved_size: TotalSize,  // The part of `size` that can't be evicted.
}

pub fn Totals.new() -> Totals { Totals { count: 0, size: 0, reserved_size: 0 } }

internal fn Totals.add(edit self, size: ItemSize) {
  proved require @count <= @size and @size + size <= max_total_size

  @count += 1
  @size += size
}

internal fn Totals.subtract(edit self, size: ItemSize) {
  proved require @count > 0 and @size >= size

  @count -= 1
  @size -= size
}

internal fn Totals.reserve(edit self, size: ItemSize) {
  proved require @reserved_size + size <= max_total_size

  @reserved_size += size
}

internal fn Totals.release(edit self, size: ItemSize) {
  proved require @reserved_size >= size

  @reserved_size -= size
}
