fn pen(layer: Layer) -> Pen { Pen { layer, style: tui.Style {} } }

fn shown(dots: Dots) -> Text {
  var frame = tui.Frame.new((dots.columns, dots.rows))
  dots.put_on(edit frame, 0)
  frame.text().trim()
}

test "a line is clipped to the picture" {
  var dots = Dots.new(2, 1)
  dots.line((-5.0, -5.0), (9.0, 9.0), pen(:scenery))
  expect shown(dots) == "⠑⢄"
}

test "a ball hides the rest of its cell, whichever is drawn first" {
  var dots = Dots.new(1, 1)
  dots.plot(0.0, 3.0, pen(:scenery))
  dots.disc((0.0, 0.0), 1.0, pen(:ball))
  dots.plot(1.0, 3.0, pen(:trail))
  expect shown(dots) == "⠋"
}
