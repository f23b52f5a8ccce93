import ./schedule { one_loop_per_step }

fn buffers_for(program: Program) -> List<Buffer> {
  with_reuse(program, one_loop_per_step(program)).buffers
}

fn buffer(bytes: Int, first_loop: Int, last_loop: Int) -> Buffer {
  Buffer { bytes, first_loop, last_loop }
}

test "a step on single pixels overwrites an operand that nothing else needs" {
  var program = Program()
  raw = program.input(10, 10)
  var image = raw
  for _ in 0..5 { image = program.add(image, raw) }
  program.output(image)
  expect buffers_for(program) == [buffer(400, 0, 4)]
}

test "a chain of filters alternates between two buffers" {
  var program = Program()
  var image = program.input(10, 10)
  for _ in 0..6 { image = program.shift(image, 1, 1) }
  program.output(image)
  expect buffers_for(program) == [buffer(400, 0, 5), buffer(400, 1, 5)]
}

test "an output isn't overwritten by the last step that reads it" {
  var program = Program()
  raw = program.input(10, 10)
  doubled = program.add(raw, raw)
  tripled = program.add(doubled, raw)
  program.output(doubled)
  program.output(tripled)
  expect buffers_for(program) == [buffer(400, 0, 1), buffer(400, 1, 1)]
}

test "an idle buffer is kept for later only if that doesn't raise the peak" {
  requests: List<Buffer> = [buffer(100, 0, 0), buffer(60, 1, 1), buffer(100, 2, 2)]
  expect recycle(requests, 3) == (requests, [0, 1, 2])

  with_room = requests + [buffer(160, 3, 3)]
  expect recycle(with_room, 4) == ([buffer(100, 0, 2), requests[1], with_room[3]], [0, 1, 0, 2])
}

test "recycling keeps the peak exactly as it was" (drawn: List<(u8, u8, u8)>) {
  requests = drawn
    .map(((size, start, length)) => buffer(size % 3 + 1, start % 20, start % 20 + length % 4))
    .sorted_by(request => request.first_loop)

  expect peak_bytes(recycle(requests, 23).0, 23) == peak_bytes(requests, 23)
}
