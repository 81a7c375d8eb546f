// Times a car's instrument cluster: 3,000 frames, each with its mask, in all four ways of
// smoothing. It prints a checksum of the results, and logs the times, so that `stet profile` can
// compare builds.
import destair { Mask, Smoother }
import ./cluster { Frame, height, width }

const band_height = 48

table Mode       | turns: Int {
  in_place       | 50
  in_place_bands | 17
  separate       | 17
  separate_bands | 16
}

fn main() {
  frames = List.filled_by(30, i => cluster.draw(F64(i) / 30.0))
  var smoother = Smoother(width, height), mask = Mask(width, height)
  var screen = List.filled(width * height, u32(0)), total = 0s
  for mode in Mode.all {
    var spent = 0s, checksum: u64 = 0
    for turn in 0..mode.turns {
      for frame in frames {
        // This stands in for drawing, so it isn't timed.
        if mode is :in_place | :in_place_bands { screen.copy_from(frame.pixels) }

        start = Clock.monotonic()
        show(frame, mode, edit smoother, edit mask, edit screen)
        spent += Clock.monotonic() - start
        if turn == 0 {
          for pixel in screen { checksum = checksum *% 31 +% u64(pixel) }
        }
      }
    }

    Console.print("{mode}: {checksum.hex(16)}")
    Log.line("{mode}: {(spent / (mode.turns * frames.size)).micros()} us a frame")
    total += spent
  }

  Log.line("all: {total.ms()} ms")
}

fn show(frame: Frame, mode: Mode, edit smoother: Smoother, edit mask: Mask, edit screen: [u32]) {
  mask.clear()
  for label in frame.labels {
    mask.protect_rectangle(label.x, label.y, label.width, label.height)
  }

  match mode {
    :in_place => smoother.smooth(edit screen, mask)
    :in_place_bands => smoother.smooth_in_bands(edit screen, band_height, (_, _) => {}, mask)
    :separate => smoother.smooth_into(frame.pixels, edit screen, mask)
    :separate_bands => {
      for top in 0..height by band_height {
        smoother.smooth_band(frame.pixels, top, top + band_height, edit screen[top * width..], mask)
      }
    }
  }
}
