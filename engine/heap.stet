// How much of the heap a list takes, which is what it's charged against the allowance.

// The heap rounds a small block up to a size class, and a large one up to a page.
internal fn block_bytes(item_bytes: i128) -> i128 {
  if item_bytes == 0 { 0 } else { item_bytes + min(item_bytes / 2, 4096) + 32 }
}

// This covers a name's place in a list too.
internal fn text_bytes(text: Str) -> i128 { block_bytes(text.size) + 64 }
