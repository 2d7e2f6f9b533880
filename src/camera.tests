import ./samples { sample_job }

fn Camera.sample_shot(self, target: Target = :derelict(0)) -> Shot {
  @shot(Flight.new(sample_job()), 0, target)
}

test "the camera fits the path and the target's orbit" {
  expect 5000.0 < Camera.new().sample_shot(:home).reach < 7500.0
  expect 10_000.0 < Camera.new().sample_shot().reach < 15_000.0
  expect 60_000.0 < Camera.new().sample_shot(:moon(:tarn)).reach < 90_000.0
}

test "zooming starts from the fit, and stops at each end" {
  var camera = Camera.new()
  flight = Flight.new(sample_job())
  camera.zoom_out(2, flight, 0, :derelict(0))
  expect camera.sample_shot().reach.is_near(2.0 * Camera.new().sample_shot().reach, 0.01)
  (steps, limit) = each((1, 204_800.0), (-1, 200.0))
  for _ in 0..30 { camera.zoom_out(steps, flight, 0, :derelict(0)) }
  expect camera.sample_shot().reach == limit
}

test "the focus goes to the cursor, and then around the bodies" {
  var camera = Camera.new()
  camera.next_focus()
  expect camera.sample_shot().center.length() == 5000.0
  for body in Body.all {
    camera.next_focus()
    expect camera.sample_shot().body == body and camera.sample_shot().reach > body.radius * 2.0
  }

  camera.next_focus()
  expect camera == Camera.new()
}
