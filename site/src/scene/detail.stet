// How much detail the country is drawn in. A device that can't keep up gets larger tiles and fewer
// trees, and the change is too gradual to notice.

pub const full_detail = 1.0
pub const least_detail = 0.6

// The detail for the next frame, given how long this one took to draw.
pub fn adjusted(detail: F64, took: Duration) -> F64 {
  change = if took > 13ms { -0.004 } else if took < 8ms { 0.002 } else { 0.0 }
  (detail + change).clamp(least_detail, full_detail)
}

test "detail falls to its limit while frames are slow, and comes back when they're quick" {
  var detail = full_detail
  for _ in 0..500 { detail = adjusted(detail, 30ms) }
  expect detail == least_detail and adjusted(0.8, 10ms) == 0.8
  for _ in 0..500 { detail = adjusted(detail, 4ms) }
  expect detail == full_detail
}
