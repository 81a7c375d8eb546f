// Asks for the pixels that will be scanned next, a few at a time, while other steps are computing.
// Asking for many at once would stall those steps.
import ./color { group_size }

pub data Prefetcher { next: Int = 0 }

// A group is as large as a cache line. Positions past the buffer's end are harmless.
pub inline fn Prefetcher.fetch(edit self, pixels: [u32], groups: Int) {
  for k in 0..groups { pixels.prefetch(@next +% group_size * k) }
  @next +%= group_size * groups
}
