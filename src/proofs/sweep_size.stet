// Why a column never has more than `most_per_column` stairs waiting.
part of sweep

proof fn stairs_fit(all: [Pending], outline: Outline, strip: Int, end: Int) {
  require are_right(all, outline, strip, end), all.size > 0

  spec seats = min(most_per_column, outline.height / 4)
  claim all.size <= outline.width * seats

  // Each stair has a place, and no two have the same one.
  prove every i in 0..all.size {
    all[i].is_right(outline, strip)
      and 0 <= place_of(all[i], outline, strip) < outline.width * seats
  } by {
    place_is_in_range(all[i], outline, strip)
  }

  prove every j in 0..all.size {
    every i in 0..j {
      place_of(all[i], outline, strip) != place_of(all[j], outline, strip)
    }
  } by {
    prove all[..j][i] == all[i]
    places_differ(all[i], all[j], outline, strip)
  }

  prove 0 <= place_of(all[0], outline, strip) < outline.width * seats
  pigeonhole_in_range(all, pending => place_of(pending, outline, strip), 0, outline.width * seats)
}

// Gives each stair a number of its own.
spec fn place_of(pending: Pending, outline: Outline, strip: Int) -> Int {
  opaque

  pending.x() * min(most_per_column, outline.height / 4)
    + seat_of(outline, strip, pending.x(), pending.y(strip))
}

// A column has at most one long riser in 4 rows, and two in 11.
spec fn seat_of(outline: Outline, strip: Int, x: Int, y: Int) -> Int {
  row = y - tile_height * strip
  if outline.height / 4 < most_per_column {
    y / 4 - 1
  } else if row < 0 {
    most_per_column - 1
  } else {
    2 * (row / 11) + Int(has_long_riser(outline, x, y - row % 11, y))
  }
}

spec fn has_long_riser(outline: Outline, x: Int, top: Int, bottom: Int) -> Bool {
  any y in top..bottom { stairs.is_long(outline, :columns, x, y) }
}

proof fn seat_is_in_range(pending: Pending, outline: Outline, strip: Int) {
  require pending.is_right(outline, strip)
  claim 0
    <= seat_of(outline, strip, pending.x(), pending.y(strip))
    < min(most_per_column, outline.height / 4)
}

proof fn place_is_in_range(pending: Pending, outline: Outline, strip: Int) {
  require pending.is_right(outline, strip)
  claim 0
    <= place_of(pending, outline, strip)
    < outline.width * min(most_per_column, outline.height / 4)

  seat_is_in_range(pending, outline, strip)
  mul_monotonic(pending.x() + 1, outline.width, min(most_per_column, outline.height / 4))
}

proof fn places_differ(a: Pending, b: Pending, outline: Outline, strip: Int) {
  require a.is_right(outline, strip),
    b.is_right(outline, strip),
    a.x() != b.x() or a.riser != b.riser
  claim place_of(a, outline, strip) != place_of(b, outline, strip)

  seat_is_in_range(a, outline, strip)
  if a.x() == b.x() {
    seats_differ(outline, strip, a.x(), min(a.y(strip), b.y(strip)), max(a.y(strip), b.y(strip)))
  }
}

proof fn seats_differ(outline: Outline, strip: Int, x: Int, upper: Int, lower: Int) {
  require is_waiting(outline, strip, x, upper),
    is_waiting(outline, strip, x, lower),
    upper < lower < tile_height * (strip + lead + 1)
  claim seat_of(outline, strip, x, upper) != seat_of(outline, strip, x, lower)

  risers_are_apart(outline, x, upper, lower)

  // Three long risers never fit in 11 rows.
  prove every y in lower - 10..upper { not stairs.is_long(outline, :columns, x, y) } by {
    if stairs.is_long(outline, :columns, x, y) { risers_are_apart(outline, x, y, upper) }
  }
}

proof fn risers_are_apart(outline: Outline, x: Int, upper: Int, lower: Int) {
  require stairs.is_long(outline, :columns, x, upper),
    stairs.is_long(outline, :columns, x, lower),
    upper < lower
  claim 4 <= stairs.length_after(outline, :columns, x, upper) <= lower - upper
  claim 4 <= stairs.length_before(outline, :columns, x, lower) <= lower - upper
  claim stairs.length_before(outline, :columns, x, lower)
      + stairs.length_after(outline, :columns, x, lower)
    >= 11
}
