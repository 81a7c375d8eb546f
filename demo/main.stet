// Draws a dashboard and smooths it. Prints a BMP picture, with the frame as it was drawn above the
// smoothed one.
import destair { Smoother }
import io
import ./dashboard

const width = 640
const height = 320

fn main() {
  (drawn, text) = dashboard.draw(width, height)

  // A real program makes one Smoother, and uses it for every frame.
  var smoother = Smoother(width, height), frame = copy drawn
  smoother.smooth(edit frame, text)

  io.write_stdout(bmp(drawn + frame))
}

fn bmp(pixels: [u32]) -> List<u8> {
  header_size: u32 = 54
  var file = copy "BM".bytes
  for field in [
    header_size + u32(4 * pixels.size),
    0,
    header_size,
    40,
    width,
    u32(pixels.size / width),
  ] {
    file.put_le32(field)
  }

  file.put_le16(1)   // Planes
  file.put_le16(32)  // Bits in a pixel
  file.grow_to(header_size, 0)
  for row in reverse pixels.chunks(width).list() {
    for pixel in row { file.put_le32(pixel) }
  }

  file
}
