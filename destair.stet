// Smooths the stair-step edges in a finished frame, and leaves upright corners sharp.
//
// A pixel is a u32 with four 8-bit channels, in any order. A frame is a buffer of rows.

pub module

// The code is all in src/, so that its functions can be `internal`. A `pub` one with a
// `proved require` would have every program that imports this package prove it again.
import ./src/mask
import ./src/record
import ./src/rectangle
import ./src/refusals
import ./src/smoother

// Holds the working memory for frames of one size, and smooths them.
pub type Smoother = smoother.Smoother

// A protected pixel never changes, and its color is never mixed into its neighbors.
pub type Mask = mask.Mask

// Some of a frame's pixels, as in `Rectangle(x, y, width, height)`.
pub type Rectangle = rectangle.Rectangle

// Remembers what's been redrawn since an output buffer was refreshed, and what that changed.
pub type Record = record.Record

// Why a call was refused. It then changes nothing.
pub type Error = refusals.Error

pub const default_threshold: u8 = smoother.default_threshold
