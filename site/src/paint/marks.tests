import ../helpers { launch_of }
import ../rules/flight { Flight }

test "while a second moon is aimed, a moonlet that's drawn out is marked like the others" {
  set_time_limit(2m)
  (code, delay, sizes) =
    each(("bonbon_81_75_11", 3, [114, 34, 27, 17]), ("bonbon_91_73_11", 19, [162, 21, 16, 10]))

  sky = Flight.finished(launch_of(code)).delayed(delay)
  lens = Lens(camera.aiming_among(sky.rocks), Vector { x: 732.0, y: 745.0 })
  expect of(lens, sky.rocks, sky.specks(), 0.0).map(mark => mark.count).sorted().reversed() == sizes
}
