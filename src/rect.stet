// Rectangles of pixels. The origin is at the top left, and y grows downward.

// The longest side for which the offset of every byte still fits in a file offset.
pub const max_side = 1 << 30

pub type Side = Int where 1 <= it <= max_side
pub type Coordinate = Int where 0 <= it <= max_side

pub data Extent { width: Side, height: Side }

pub fn Extent.pixel_count(self) -> Int { @width * @height }
pub fn Extent.text(self) -> Text { "{@width}x{@height}" }
