test "a line's width is known without writing it" (period: u8, score: i32, is_ground: Bool) {
  for near in [Int(score), -1000, -999, 9999, 10_000] {
    expect line_width(period, near)
      == period + line_ending(:usual, period, is_ground, near).size + 1
  }
}
