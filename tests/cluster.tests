// Compares the package with the plain version on parts of the benchmark's frames.
import destair { Mask, Smoother }
import ../bench/cluster
import ./pictures
import ./plain
import ./separate_bands { smooth_in_separate_bands }

test "a car's instrument cluster matches the plain version, in place and in bands" {
  set_time_limit(120s)
  frame = cluster.draw(0.3)

  // The first is the whole width, through both dials, and the second is a tall part of the map.
  for (left, top, width, height) in [(0, 340, cluster.width, 30), (900, 200, 140, 250)] {
    picture =
      pictures.paint(width, height, (x, y) => frame.pixels[(top + y) * cluster.width + left + x])
    var mask = Mask(width, height), smoother = Smoother(width, height)
    for label in frame.labels {
      mask.protect_rectangle(label.x - left, label.y - top, label.width, label.height)
    }

    expected = plain.smoothed(picture, 16, mask).pixels
    var in_place = copy picture.pixels, banded = List.filled(expected.size, u32(0))
    smoother.smooth(edit in_place, mask)
    smooth_in_separate_bands(edit smoother, picture.pixels, edit banded, height, width, 20, mask)
    expect in_place == expected and banded == expected and expected != picture.pixels
  }
}
