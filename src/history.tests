import ./size_classes

test "it gives back each block, however long it lived" {
  lifetimes = [0, 1, 70_000, (1 << 32) - 1, 1 << 32, 1 << 40]
  blocks = List.filled_by(1500, i => {
    (line, lifetime) = (1 + i * i, lifetimes[i % 6])
    freed_on: Size? = if lifetime == 0 { none } else { line + lifetime }
    Block { size: (1 << 36) >> (i % 38), site: i % 7, allocated_on: line, freed_on }
  })

  var history = History.new(each(256, 1024, usual_window))
  for piece in blocks.chunks(each(1, 33, 1000)) {
    first = history.size()
    records = piece.map(block => Record {
      size: size_classes.Sized.new(block.size),
      site: u32(block.site),
      allocated_on: u64(block.allocated_on),
    })

    history.extend(records, List.filled_by(piece.size, k => u32(k)))
    for k, block in piece {
      line = block.freed_on else continue
      history.set_lifetime(u64(first + k), u64(line - block.allocated_on))
    }
  }

  expect List.filled_by(history.size(), serial => history.block(serial)) == blocks
}
