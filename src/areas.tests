test "a weight is the part of its pixel that's under the line" {
  for tread in 2..=max_tread {
    for distance in 0..max_ramp {
      var covered = 0.0
      for slice in 0..100 {
        x = F64(distance) + (F64(slice) + 0.5) / 100.0
        covered += max(0.5 - x / F64(tread), 0.0) / 100.0
      }

      expect (F64(weight(tread, distance)) - 256.0 * covered).abs() < 0.501
      expect (covered > 0.0) == (distance < ramp_size(tread))
    }
  }
}

// A diagonal cuts off an eighth of a pixel, and is found in both directions.
expect 2 * Int(weight(1, 0)) == 256 / 8
