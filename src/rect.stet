// Rectangles of pixels. The origin is at the top left, and y grows downward.

// The longest side for which the offset of every byte still fits in a file offset.
pub const max_side = 1 << 30

pub type Side = Int where 1 <= it <= max_side
pub type Coordinate = Int where 0 <= it <= max_side

pub data Extent { width: Side, height: Side }

pub fn Extent.pixel_count(self) -> Int { @width * @height }
pub fn Extent.text(self) -> Text { "{@width}x{@height}" }

pub fn Extent.contains(self, other: Extent) -> Bool {
  @width >= other.width and @height >= other.height
}

pub fn Extent.is_within(self, limit: Side) -> Bool { @width <= limit and @height <= limit }

pub data Rect { x: Coordinate, y: Coordinate, width: Side, height: Side }

pub fn Rect.extent(self) -> Extent { Extent { width: @width, height: @height } }
pub fn Rect.pixel_count(self) -> Int { @width * @height }

pub fn pixels_in(areas: [Rect]) -> Int { areas.sum(area => area.pixel_count()) }

// These are just past the last column and the last row.
pub fn Rect.right(self) -> Int { @x + @width }
pub fn Rect.bottom(self) -> Int { @y + @height }

// Whether the pixel at (x, y) is in the rectangle, or at most `margin` pixels from it.
pub spec fn covers(rect: Rect, margin: Int, x: Int, y: Int) -> Bool {
  rect.x - margin <= x < rect.x + rect.width + margin
    and rect.y - margin <= y < rect.y + rect.height + margin
}

pub fn Rect.overlaps(self, other: Rect) -> Bool {
  @x < other.right() and other.x < @right() and @y < other.bottom() and other.y < @bottom()
}

// Returns the part that's above row `y`, if there is one.
pub fn Rect.above(self, y: Coordinate) -> Rect? {
  Rect { ..self, height: try Side.of(min(@height, y - @y)) }
}

// Writes it as ImageMagick does, as in 16x16+1+19.
pub fn Rect.text(self) -> Text { "{@width}x{@height}+{@x}+{@y}" }
