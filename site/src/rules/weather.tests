test "a gale moves east, and blows north on its western side" {
  gale = Gale { start: Vector { x: 1000.0, y: 3000.0 }, radius: 600.0 }
  expect gale.center(10.0) == Vector { x: 1260.0, y: 3000.0 }

  weather = Weather { gales: [gale] }
  expect weather.wind_at(Vector { x: 960.0, y: 3000.0 }, 10.0).y.is_near(-146.25, 1e-9)
  expect weather.wind_at(Vector { x: 650.0, y: 3000.0 }, 10.0) == Vector {}
}

test "waves shove both ways, and a calm has none" {
  wind = Vector { x: 50.0 }
  expect waves(wind, 0.35).x > 60.0 and waves(wind, 1.07).x < -60.0
  expect waves(Vector {}, 0.35) == Vector {}
}
