test "from the side, a meter is the same size everywhere, and level is level" {
  camera = Camera(900.0, 500.0, 1.0, 2.0)
  expect camera.project(Place { x: 3.5, y: 0.05, z: 0.0 }) == Point { x: 450.0, y: 250.0 }
  expect camera.project(Place { x: 0.0, y: 0.05, z: -3.0 }) == Point { x: 100.0, y: 250.0 }
  expect camera.project(Place { x: 7.0, y: 1.05, z: 2.0 }) == Point { x: 800.0, y: 150.0 }
}

test "to the farmer, even a center that sinks 20 cm goes up the picture" {
  camera = Camera(900.0, 400.0, 0.0, 0.0)
  foot = camera.project(Place { x: 0.0, y: 0.57, z: 0.0 })
  top = camera.project(Place { x: 7.0, y: 0.37, z: 0.0 })
  expect top.x > foot.x and top.y < foot.y - 50.0
}
