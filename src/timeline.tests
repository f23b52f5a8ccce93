test "a timeline matches a list of every tick" (changes: List<(u8, i8)>, limit: i8) {
  var timeline = Timeline(), held = List.filled(256, 0)
  for (tick, bytes) in changes {
    timeline.add_from(tick, bytes)
    for edit later in held[tick..] { later += bytes }

    for most in [Int(limit), held[tick], held[255]] {
      first = (held.find_last_where(amount => amount > most) else -1) + 1
      expect timeline.first_within(most) == if first == held.size { none } else { Size.of(first) }
    }
  }
}
