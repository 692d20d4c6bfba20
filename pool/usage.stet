// How many items a pool holds, and how large they are all together.

import ./item { ItemSize, TotalSize, max_total_size }

pub type Usage {
  pub readonly count: TotalSize,
  pub readonly size: TotalSize,
  pub readonly reserved_size: TotalSize,  // The part of `size` that can't be evicted.
}

pub fn Usage.new() -> Usage { Usage { count: 0, size: 0, reserved_size: 0 } }

internal fn Usage.add(edit self, size: ItemSize) {
  proved require @count <= @size and @size + size <= max_total_size

  @count += 1
  @size += size
}

internal fn Usage.subtract(edit self, size: ItemSize) {
  proved require @count > 0 and @size >= size

  @count -= 1
  @size -= size
}

internal fn Usage.reserve(edit self, size: ItemSize) {
  proved require @reserved_size + size <= max_total_size

  @reserved_size += size
}

internal fn Usage.release(edit self, size: ItemSize) {
  proved require @reserved_size >= size

  @reserved_size -= size
}
