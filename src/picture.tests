const white = rgb(255, 255, 255)

fn text_of(picture: Picture) -> Text {
  var frame = Frame.new((picture.columns, picture.rows))
  picture.show(edit frame)
  frame.text()
}

test "a gentle slope climbs an eighth of a cell at a time" {
  var picture = Picture.new(7, 1)
  ramp = [Point { x: -0.5, y: 0.0 }, Point { x: 7.5, y: 0.0 }, Point { x: 7.5, y: 8.0 }]
  picture.paint(ramp, (_, _) => white)
  expect text_of(picture).trim_end() == "▁▂▃▄▅▆▇"
}

test "dots in one cell join up, and paint covers them" {
  var picture = Picture.new(2, 1)
  picture.dot(Point { x: 0.2, y: 0.5 }, white)
  picture.dot(Point { x: 0.7, y: 7.0 }, white)
  picture.dot(Point { x: 1.2, y: 4.0 }, white)
  expect text_of(picture).trim_end() == "⡈⠆"

  picture.paint_column(1, 0.0, 4.0, _ => white)
  expect text_of(picture).trim_end() == "⡈▄"
}

test "anything may be painted anywhere" (corners: List<Point>) {
  var picture = Picture.new(3, 2)
  picture.paint(corners, (_, _) => white)
  for corner in corners { picture.dot(corner, white) }
  expect text_of(picture).lines().all(line => line.char_count() <= 3)
}
