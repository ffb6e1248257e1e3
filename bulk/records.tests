fn Records.has_exactly(self, blocks: [Block]) -> Bool {
  List.filled_by(@count, i => (@key(u16(i)), @span(u16(i))))
    == blocks.map(block => (block.key, Span { offset: block.offset, size: block.size }))
}

test "records read back as they were written, through removals and wider formats" (
  steps: List<(List<Block>, u64)>,
) {
  var records = Records.new(), expected = List<Block>()
  for (blocks, pattern) in steps {
    records.extend(blocks)
    expected.extend(blocks)
    expect records.has_exactly(expected)

    var marks = List.filled(expected.size.ceil_div(64), u64(0)), kept = List<Block>()
    for i, block in expected {
      bit = pattern & (u64(1) << (i % 64))
      marks[i / 64] |= bit
      if bit == 0 { kept.push(block) }
    }

    (records, expected) = (records.without(marks), kept)
    expect records.has_exactly(expected)
  }
}
