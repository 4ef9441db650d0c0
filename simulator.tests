import ./driver/sensor { Sensor }

// The most that the sensor is ever out by, in grams, over a minute with 25 kg on the platform.
fn worst_error(sea: Sea, told: Calibration) -> Int {
  var boat = Simulator.new(sea), sensor = Sensor.new(told), worst = 0
  boat.set_load(25_000)
  for _ in 0..3 * frame_rate { _ = sensor.push(boat.next_frame()) }
  for _ in 0..60 * frame_rate {
    :mass(milligrams) = sensor.push(boat.next_frame()) else panic("every frame should have a mass")
    worst = max(worst, (milligrams / 1000 - platform_grams - 25_000).abs())
  }

  worst
}

test "a gale swings the fish cell by many kilograms" {
  var boat = Simulator.new(:gale)
  boat.set_load(25_000)
  readings = List.filled_by(60 * frame_rate, _ => boat.next_frame().fish)[3 * frame_rate..]
  swing = (readings.max() else 0) - (readings.min() else 0)
  expect swing / fish_cell.counts_per_gram > 20_000
}

test "the sensor cancels any sea to within a few grams" {
  expect worst_error(each(Sea.all), calibration()) <= 15
}

test "it couldn't without the delays, or with only their whole frames" {
  var told = calibration()
  told.reference.delay_us = told.fish.delay_us + each(0, 30_000)
  expect worst_error(:gale, told) > 200
}

test "a slam saturates the fish cell under a box, and the reference under none" {
  grams = each(0, 40_000)
  var boat = Simulator.new(:harbor)
  boat.set_load(grams)
  for _ in 0..3 * frame_rate { _ = boat.next_frame() }
  boat.slam(if grams == 0 { 3.0 } else { 2.0 })
  frames = List.filled_by(frame_rate, _ => boat.next_frame())
  expect frames.any(frame => frame.fish == max_counts) == (grams > 0)
  expect frames.any(frame => frame.reference == max_counts) == (grams == 0)
}

test "its rails are the ends of the 24-bit range" {
  channel = each(calibration().fish, calibration().reference)
  expect channel.low_rail == -8_388_608 and channel.high_rail == 8_388_607
}

test "spray builds up on the platform" {
  var boat = Simulator.new(:harbor)
  boat.spray_grams_per_second = 0.5
  for _ in 0..10 * frame_rate { _ = boat.next_frame() }
  expect boat.water_grams.to_fixed(3) == "5.000"
}
