test "up the hill is right and up on the screen" {
  camera = Camera { focus: Vector { x: 10.0, y: 2.0 }, lead: 0.2, width: 500.0, height: 1000.0 }
  expect camera.to_screen(camera.focus) == Vector { x: 100.0, y: 700.0 }
  expect camera.to_screen(Vector { x: 13.0, y: 3.0 }) == Vector { x: 160.0, y: 680.0 }
  expect camera.may_show(Vector { x: 33.0 }) and not camera.may_show(Vector { x: 35.0 })
}
