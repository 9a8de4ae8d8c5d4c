// Notices when a landmark comes back into view.
import json { Json }
import ../land/plots { Plot }

// A landmark has to be out of sight for a quarter of a mile, so a passing bank doesn't count.
pub const absence_chains = 20

// Nothing is known of what was in view before the chain `since`.
pub type ReappearanceWatch { since: Int, last_seen: Map<Plot, Int> = Map() }
pub ReappearanceWatch is Json

pub fn ReappearanceWatch.new(chain: Int) -> ReappearanceWatch { ReappearanceWatch { since: chain } }

// Whether a train that has got as far as `chain` could have kept this watch.
pub fn ReappearanceWatch.is_possible_at(self, chain: Int) -> Bool {
  0 <= @since <= chain and @last_seen.all((_, seen) => @since <= seen <= chain)
}

spec fn ReappearanceWatch.seen_at(self, plot: Plot) -> Int { @last_seen.get(plot) else @since }

// Returns those of the landmarks in view that haven't been seen lately.
pub fn ReappearanceWatch.update(edit self, in_view: [Plot], chain: Int) -> List<Plot> {
  claim every plot: Plot {
    result.has(plot) == (in_view.has(plot) and chain - (old self).seen_at(plot) >= 20)
  }

  // Whatever is in view is remembered until it has been out of view for a quarter of a mile.
  claim every plot in in_view { @last_seen.get(plot) == chain }
  claim every plot, was in old @last_seen {
    in_view.has(plot) or chain - was >= 20 or @last_seen.get(plot) == was
  }

  claim every plot, now in @last_seen { in_view.has(plot) or (old @last_seen).get(plot) == now }
  claim @since == old @since

  fresh = in_view.filter(plot => chain - (@last_seen.get(plot) else @since) >= absence_chains)
  for plot in in_view { @last_seen[plot] = chain }
  @last_seen.retain((_, seen_at) => chain - seen_at < absence_chains)
  fresh
}

const mill = Plot { column: 1, row: 0 }

test "a landmark that stays in view never reappears" {
  var watch = ReappearanceWatch(100)
  for chain in 100..400 {
    fresh = watch.update([mill], chain)
    expect fresh.is_empty()
  }
}

test "a landmark reappears after a quarter of a mile out of sight, and no sooner" {
  gap = each(19, 20, 500)
  var watch = ReappearanceWatch(0)
  _ = watch.update([mill], 100)
  for chain in 101..100 + gap { _ = watch.update([], chain) }
  fresh = watch.update([mill], 100 + gap)
  expect fresh.has(mill) == (gap >= 20)
}
