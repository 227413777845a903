import ./viewer

test "the colored tick turns clockwise from the top" {
  expect draw(401, 0, "").pixels[10 * 401 + 200] == highlight
  expect draw(401, 90, "").pixels[200 * 401 + 390] == highlight
  expect draw(401, 90, "").pixels[10 * 401 + 200] != highlight
}

test "the longest captions stay clear of the ring" {
  side: PictureSide = each(200, 559, 560, 840)
  for pixel, color in draw(side, 359, "Grain 99").pixels {
    ring = ring_color(side, 359, pixel)
    expect color == ring
      or (ring == surround and not stage.is_in_field(side, pixel % side, pixel / side))
  }
}

test "the reading is the stage's angle" {
  angle: Angle = each(0, 1, 45, 90, 180, 267, 359)
  expect viewer.text_in(draw(each(200, 600), angle, ""), :top_right) == "{angle}°"
}

test "the caption can be read, whatever digits it has" {
  caption = each("", "Grain 1", "Grain 20", "Grain 34", "Grain 56", "Grain 78", "Grain 99")
  expect viewer.text_in(draw(each(200, 600), 0, caption), :top_left) == caption
}

test "the 1 mm bar is a quarter as long as the field of view is wide" {
  side: PictureSide = each(200, 201, 600, 843)
  page = draw(side, 0, "")
  across =
    List.filled_by(side, column => stage.is_in_field(side, column, side / 2)).count(is_in => is_in)
  expect viewer.text_in(page, :bottom_left) == "1 mm"
  expect (4 * viewer.scale_bar_length(page) - across).abs() < 4

  // A millimeter of rock is as long as the bar. A cell is half a pixel.
  expect stage.cells_per_mm(side).is_near(2.0 * F64(viewer.scale_bar_length(page)), 2.0)
}

test "the ring has a tick every 10°, which turns with the stage" {
  angle: Angle = each(0, 23)
  page = draw(601, angle, "")
  for bearing in 0..360 by 5 {
    (column, row) = viewer.turned(601, (300, 10), bearing + angle)
    expect (page.pixels[row * 601 + column] != metal) == (bearing % 10 == 0)
  }
}
