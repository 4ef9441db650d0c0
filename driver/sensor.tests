import ./hardware { Channel }
import ./samples { bench_calibration, bench_frame }

// What a new sensor says once it has had enough of the same frame.
fn sample_of(frame: Frame, calibration: Calibration = bench_calibration()) -> Sample {
  var sensor = Sensor.new(calibration)
  for _ in 0..5 { _ = sensor.push(frame) }
  sensor.push(frame)
}

test "a mass reads the same whatever gravity seems to be" {
  grams = each(-300, 0, 1, 25_000)
  expect sample_of(bench_frame(grams, each(25, 70, 100, 290))) == :mass(grams * 1000)
}

test "near free fall there's no mass" {
  expect sample_of(bench_frame(9000, each(24, 0, -50))) == :unreadable
}

test "a mass of over ten tonnes is unreadable" {
  crane = Calibration { ..bench_calibration(), test_grams: 10_000_000 }
  expect sample_of(bench_frame(20_000), crane) == :mass(10_000_000_000)
  expect sample_of(bench_frame(20_001), crane) == :unreadable
}

test "either cell saturates at either rail" {
  good = bench_frame(9000)
  bad = each(
    Frame { ..good, fish: 8_000_000 },
    Frame { ..good, fish: -1_000_000 },
    Frame { ..good, reference: 4_000_000 },
    Frame { ..good, reference: -900_000 },
  )
  var sensor = Sensor.new(bench_calibration())
  for _ in 0..20 { _ = sensor.push(good) }
  expect sensor.push(bad) == :saturated
  for _ in 0..5 { expect sensor.push(good) == :filling }
  expect sensor.push(good) == :mass(9_000_000)
}

test "a reading just inside its rail counts" {
  expect sample_of(Frame { fish: 7_999_999, reference: 3_999_999 }) is :mass(_)
}

test "the rails may be the ends of the 24-bit range" {
  channel = Channel { offset: 0, delay_us: 0, low_rail: -8_388_608, high_rail: 8_388_607 }
  calibration = Calibration { ..bench_calibration(), fish: channel, reference: channel }
  reading = each(-8_388_608, -8_388_607, 8_388_606, 8_388_607)
  frame = each(Frame { fish: reading, reference: 0 }, Frame { fish: 0, reference: reading })
  expect (sample_of(frame, calibration) == :saturated) == (reading is -8_388_608 | 8_388_607)
}

test "a calibration with no usable span is refused" {
  expect Sensor.new(Calibration { ..bench_calibration(), test_grams: 0 }) fails :span_out_of_range
  expect Sensor.new(Calibration { ..bench_calibration(), test_rise: 1 }) fails :span_out_of_range
}
