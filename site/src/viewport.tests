test "the whole plate shows, in the middle of a wide canvas or a tall one, and isn't stretched" {
  (width, height) = each((1600.0, 500.0), (390.0, 700.0))
  camera = Viewport { width, height }.camera()
  expect (camera.top_left + camera.size / 2 - plate.center).length() < 0.001
  expect camera.size.x > plate.half_size.x * 2 and camera.size.y > plate.half_size.y * 2
  expect (camera.size.x / camera.size.y - width / height).abs() < 0.001
}
