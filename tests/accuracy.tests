// Compares smoothed shapes with how much of each pixel the true shape covers.
import random
import ./pictures

const samples = 8

// Draws a shape with one sample for each pixel, and smooths it. Returns the squared error that's
// left, as a fraction of the error before.
fn error_left(width: Size, height: Size, covers: fn(F64, F64) -> Bool) -> F64 {
  drawn = pictures.paint(width, height, (x, y) => if covers(F64(x) + 0.5, F64(y) + 0.5) {
    255
  } else {
    0
  })

  var before = 0.0, after = 0.0
  for i, smoothed in drawn.smoothed().pixels {
    var truth = 0.0
    for k in 0..samples * samples {
      x = F64(i % width) + (F64(k % samples) + 0.5) / F64(samples)
      y = F64(i / width) + (F64(k / samples) + 0.5) / F64(samples)
      if covers(x, y) { truth += 255.0 / F64(samples * samples) }
    }

    before += (F64(drawn.pixels[i]) - truth).powi(2)
    after += (F64(smoothed) - truth).powi(2)
  }

  after / before
}

test "a slanted edge loses most of its error" {
  degrees = each(1.0, 2.0, 5.0, 10.0, 17.0, 25.0, 33.0, 40.0, 44.0)
  slope = degrees.to_radians().tan()
  left = error_left(240, 8 + (240.0 * slope).to_int_clamped(0, 240), (x, y) => y > 4.3 + slope * x)

  // Near a diagonal, the pixels say little about where between them the line ran.
  expect left < if degrees <= 40.0 { 0.3 } else { 0.5 }
}

test "a slanted thin line loses most of its error" {
  degrees = each(2.0, 10.0, 25.0, 40.0)
  thickness = each(1.0, 1.5, 3.0)
  slope = degrees.to_radians().tan()
  left = error_left(
    120,
    12 + (120.0 * slope).to_int_clamped(0, 120),
    (x, y) => 0.0 < y - 4.3 - slope * x < thickness,
  )
  expect left < 0.3
}

test "a disc loses most of its error" {
  radius = each(5.0, 12.0, 40.0)
  left = error_left(90, 90, (x, y) => (x - 45.2).powi(2) + (y - 44.6).powi(2) < radius * radius)
  expect left < 0.33
}

test "a rounded button's flat sides stay flat" {
  button = pictures.paint(120, 40, (x, y) => {
    dx = max((F64(x) - 59.5).abs() - 47.0, 0.0)
    dy = max((F64(y) - 19.5).abs() - 7.0, 0.0)
    if dx * dx + dy * dy < 64.0 { 255 } else { 0 }
  })

  output = button.smoothed()
  expect output != button
  for y in 0..40 {
    for x in 13..107 { expect output.at(x, y) == button.at(x, y) }
  }
}

// The fixed shapes above could all be lucky. The line drops at least 3 rows, so it has stairs.
test "an edge or a line at any angle and offset loses some of its error" (seed: u64) {
  var rng = random.new(seed)
  slope = 0.05 + 0.95 * rng.float()
  offset = 2.0 + rng.float()
  thickness = [1.0, 1.0 + 3.0 * rng.float(), 100.0][rng.below(3)]
  left = error_left(
    60,
    8 + (60.0 * slope).to_int_clamped(0, 60),
    (x, y) => 0.0 < y - offset - slope * x < thickness,
  )
  expect left < 0.75
}
