// Ranges of numbers, and rectangles of pixels.

// The numbers from `start` up to, but not including, `end`. It's empty if `end <= start`.
pub data Interval { start: Int = 0, end: Int = 0 }

pub fn Interval.is_empty(self) -> Bool { @end <= @start }

pub fn Interval.has(self, n: Int) -> Bool { @start <= n < @end }

pub fn Interval.intersection(self, other: Interval) -> Interval {
  Interval { start: max(@start, other.start), end: min(@end, other.end) }
}

pub fn Interval.overlaps(self, other: Interval) -> Bool { not @intersection(other).is_empty() }

pub fn Interval.covers(self, other: Interval) -> Bool {
  @start <= other.start and other.end <= @end
}

// Returns the smallest interval that covers both.
pub fn Interval.hull(self, other: Interval) -> Interval {
  if @is_empty() { return other }
  if other.is_empty() { return self }
  Interval { start: min(@start, other.start), end: max(@end, other.end) }
}

pub fn Interval.moved(self, distance: Int) -> Interval {
  Interval { start: @start + distance, end: @end + distance }
}

// Of `count` copies of this interval, each `step` further on than the last, returns the indexes of
// those that overlap `target`.
pub fn Interval.repeats_over(self, target: Interval, step: Int, count: Size) -> Interval {
  require @start < @end, target.start < target.end, step != 0
  claim every index: Int {
    (result.start <= index < result.end)
      == (0 <= index < count
        and @start + index * step < target.end
        and target.start < @end + index * step)
  }

  // A copy overlaps if it has gone more than `least` and less than `most`, in the step's direction.
  (least, most) = if step > 0 {
    (target.start - @end, target.end - @start)
  } else {
    (@start - target.end, @end - target.start)
  }

  Interval {
    start: max(least.floor_div(step.abs()) + 1, 0),
    end: min((most - 1).floor_div(step.abs()) + 1, count),
  }
}

// A rectangle. An empty one is empty both ways.
pub data Region { columns: Interval = Interval {}, rows: Interval = Interval {} }

pub fn Region.of_pixel(x: Int, y: Int) -> Region {
  Region { columns: Interval { start: x, end: x + 1 }, rows: Interval { start: y, end: y + 1 } }
}

pub fn Region.intersection(self, other: Region) -> Region {
  (columns, rows) = (@columns.intersection(other.columns), @rows.intersection(other.rows))
  if columns.is_empty() or rows.is_empty() { Region {} } else { Region { columns, rows } }
}

pub fn Region.overlaps(self, other: Region) -> Bool {
  @columns.overlaps(other.columns) and @rows.overlaps(other.rows)
}

pub fn Region.hull(self, other: Region) -> Region {
  Region { columns: @columns.hull(other.columns), rows: @rows.hull(other.rows) }
}

pub fn Region.moved(self, x: Int, y: Int) -> Region {
  Region { columns: @columns.moved(x), rows: @rows.moved(y) }
}

// Whether this interval covers another that has been moved by `distance`.
pub spec fn Interval.holds(self, other: Interval, distance: Int) -> Bool {
  @start <= other.start + distance and other.end + distance <= @end
}

// Whether this interval, once it's moved by `distance`, overlaps another.
pub spec fn Interval.meets(self, distance: Int, other: Interval) -> Bool {
  max(@start + distance, other.start) < min(@end + distance, other.end)
}

pub spec fn Region.has(self, x: Int, y: Int) -> Bool {
  @columns.start <= x < @columns.end and @rows.start <= y < @rows.end
}

pub spec fn Region.meets(self, other: Region) -> Bool {
  @columns.meets(0, other.columns) and @rows.meets(0, other.rows)
}

pub spec fn Region.has_pixels(self) -> Bool {
  @columns.start < @columns.end and @rows.start < @rows.end
}

pub spec fn Region.holds(self, other: Region, x: Int, y: Int) -> Bool {
  @columns.holds(other.columns, x) and @rows.holds(other.rows, y)
}
