// Finds a cheap point on a plane of whole numbers, such as a burn's time and strength.

pub data Span { low: Int, high: Int } where low <= high

// Tries a grid with up to `steps` steps a side, and then walks downhill from its best point, in
// ever shorter strides. `cost` is none for a point that won't do.
pub fn cheapest(xs: Span, ys: Span, steps: Int, cost: fn(Int, Int) -> F64?) -> (Int, Int)? {
  var x_stride = (xs.high - xs.low) / steps + 1, y_stride = (ys.high - ys.low) / steps + 1
  var best: (Int, Int)? = none, least = F64.infinity()
  for x in xs.low..=xs.high by x_stride {
    for y in ys.low..=ys.high by y_stride {
      if cost(x, y) is some(found) and found < least { (best, least) = ((x, y), found) }
    }
  }

  loop {
    center = try best
    for across in -1..=1 {
      for up in -1..=1 {
        (x, y) = (center.0 + across * x_stride, center.1 + up * y_stride)
        if not (xs.low <= x <= xs.high and ys.low <= y <= ys.high) { continue }
        if cost(x, y) is some(found) and found < least { (best, least) = ((x, y), found) }
      }
    }

    if best != center { continue }
    if x_stride == 1 and y_stride == 1 { return center }
    (x_stride, y_stride) = (x_stride.ceil_div(2), y_stride.ceil_div(2))
  }
}

const wide = Span { low: -1000, high: 1000 }

test "it finds the bottom of a bowl, or the nearest point in range" (x: i16, y: i16) {
  found = cheapest(wide, wide, 8, (a, b) => F64((a - x).pow(2) + (b - y).pow(2)))
  expect found == (Int(x).clamp(-1000, 1000), Int(y).clamp(-1000, 1000))
}

test "it finds nothing if no point will do" {
  expect cheapest(wide, wide, 8, (_, _) => none) is none
}
