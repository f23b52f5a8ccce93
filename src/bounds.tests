const image = Shape { rows: 3, columns: 4 }

// Loop 0 fills b0, and loop 1 sums its rows into b1. Takes each one's bytes, first loop and last
// loop.
fn fits(buffers: [(Int, Int, Int)]) -> Bool {
  blank = Loop { shape: image, steps: [], register_count: 1, body: [] }
  loops = [
    Loop {
      ..blank,
      body: [:set(0, :load(Array { place: :input(0), shape: image })), :store(0, 0)],
    },
    Loop {
      ..blank,
      body: [
        :set(0, :load(Array { place: :buffer(0), shape: image })),
        :total(1, :sum, :each_row, 0),
      ],
    },
  ]

  stays_in_buffers(loops, buffers.map(((bytes, first_loop, last_loop)) => Buffer {
    bytes,
    first_loop,
    last_loop,
  }))
}

test fits {
  [(48, 0, 1), (12, 1, 1)] => true
  [(48, 0, 1)]             => false
  [(48, 1, 1), (12, 1, 1)] => false  // It's written before it's allocated.
  [(48, 0, 0), (12, 1, 1)] => false  // It's read after it's freed.
  [(44, 0, 1), (12, 1, 1)] => false
  [(48, 0, 1), (4, 1, 1)]  => false
}
