// Finds room in the window for the landmarks' names. Everything here is in pixels.
import ./rings { ring_radius }
import ./scene/camera { Pixel }

// This counts from the middle of a ring.
const name_gap = 13.0

// It's plainest whose a name is when every other ring is this much further from it than its own.
const plain_lead = 5.0

// A name that's off to one side still reaches this far past its ring.
const overhang = 12.0

pub data Area { left: F64, top: F64, right: F64, bottom: F64 }

pub fn area_at(left: F64, top: F64, size: Pixel) -> Area {
  Area { left, top, right: left + size.x, bottom: top + size.y }
}

pub fn Area.is_apart_from(self, other: Area) -> Bool {
  @right < other.left or other.right < @left or @bottom < other.top or other.bottom < @top
}

fn Area.is_inside(self, outer: Area) -> Bool {
  outer.left <= @left and @right <= outer.right and outer.top <= @top and @bottom <= outer.bottom
}

// How far a spot is outside the area, across or up and down, whichever is more.
fn Area.gap_to(self, spot: Pixel) -> F64 {
  max(max(@left - spot.x, spot.x - @right), max(@top - spot.y, spot.y - @bottom))
}

pub fn Area.covers_ring(self, ring: Pixel) -> Bool { @gap_to(ring) <= ring_radius }

// `room` is where names may go, and `controls` are what's drawn over it.
pub type Layout { room: Area, controls: List<Area>, rings: List<Pixel>, names: List<Area> = [] }
  // Every name is whole, and covers no ring, no control and no other name.
  claim every name in @names {
    name.is_inside(@room)
      and (every ring in @rings { not name.covers_ring(ring) })
      and every control in @controls { name.is_apart_from(control) }
  }
  claim every later in 0..@names.size {
    every earlier in 0..later { @names[later].is_apart_from(@names[earlier]) }
  }

pub fn Layout.new(room: Area, take controls: List<Area>, take rings: List<Pixel>) -> Layout {
  Layout { room, controls, rings }
}

// Puts a name next to its ring, or returns none if there's no room. The first to ask is the first
// served, since a name that has been placed never moves.
pub fn Layout.place(edit self, ring: Pixel, size: Pixel) -> Area? {
  claim identical(self, Layout { ..old self, names: @names })
  claim match result {
    some(name) => identical(@names, old @names + [name])
    none => identical(@names, old @names)
  }

  // No other ring is nearer to a name than its own is, unless the two rings lie one on the other.
  claim if result is some(name) {
    every other in @rings { not misleads(name, ring, other) }
  }

  name = try @best_of(spots_round(ring, size, @room), ring)
  @names.push(name)
  name
}

fn Layout.best_of(self, spots: [Area], ring: Pixel) -> Area? {
  claim match result {
    some(name) => @has_room_for(name, ring)
    none => every spot in spots { not @has_room_for(spot, ring) }
  }

  plain = spots.first_where(spot => @has_room_for(spot, ring) and @is_plain(spot, ring))
  if plain is none { spots.first_where(spot => @has_room_for(spot, ring)) } else { plain }
}

fn Layout.has_room_for(self, name: Area, ring: Pixel) -> Bool {
  name.is_inside(@room)
    and @controls.all(control => name.is_apart_from(control))
    and @names.all(other => name.is_apart_from(other))
    and @rings.all(other => not name.covers_ring(other) and not misleads(name, ring, other))
}

// Rings that lie one on the other look like one, so they can't cost the nearer landmark its name.
fn misleads(name: Area, own: Pixel, other: Pixel) -> Bool {
  name.gap_to(other) < name.gap_to(own) and (other - own).length() > plain_lead
}

fn Layout.is_plain(self, name: Area, ring: Pixel) -> Bool {
  @rings.all(other => other == ring or name.gap_to(other) >= name_gap + plain_lead)
}

// The best come first. Those below the ring come last, since they may hide the landmark itself.
fn spots_round(ring: Pixel, size: Pixel, room: Area) -> List<Area> {
  centered = max(room.left, min(ring.x - size.x / 2.0, room.right - size.x))
  lefts = [centered, ring.x - overhang, ring.x + overhang - size.x]
  beside = [ring.x + name_gap, ring.x - name_gap - size.x]
  level = max(room.top, ring.y - size.y / 2.0)
  lefts.map(left => area_at(left, ring.y - name_gap - size.y, size))
    + beside.map(left => area_at(left, level, size))
    + lefts.map(left => area_at(left, ring.y + name_gap, size))
}
