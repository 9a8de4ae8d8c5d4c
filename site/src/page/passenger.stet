// The passenger's own moves of her head, by key, pointer or button. Each ends following, but for a
// zoom.
import ./follower
import ./head

pub fn look(right: F64, up: F64) {
  follower.stop()
  head.look(right, up)
}

pub fn sit_back() {
  follower.stop()
  head.sit_back()
}

pub fn change_sides() {
  follower.stop()
  head.change_sides()
}

pub fn magnify(factor: F64) { head.magnify(factor) }
