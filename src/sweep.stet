// Finds where a circle can slide among barriers, by trying it along lines that are 50 mm apart.
//
// Along a line, the answer is exact. A circle that's 50 mm wider than ours can't go anywhere that
// ours doesn't, since it always has room for ours on the nearest line. In stepping from one line to
// the next, ours may cut into a barrier by about a millimetre.
import graph { UnionFind }
import ./geometry { Rect }
import ./strokes { Place, Span, Stroke }

pub const pitch = 50  // from one line to the next

// A stretch of the line at `y` that the circle's centre can slide along. It can get from one lane
// to another just if they're in the same region.
pub data Lane { y: Int, span: Span, region: Int }

pub fn Lane.middle(self) -> Place { Place { x: @span.middle(), y: F64(@y) } }

pub type Sweep {
  first_line: Int,
  starts: List<Int>,  // where each line's lanes begin, and then where the last line's end
  pub readonly lanes: List<Lane>,
}

// The circle's centre stays in the window.
pub fn Sweep.new(barriers: [Stroke], window: Rect, radius: Int) -> Sweep {
  (first_line, last_line) = (window.front.ceil_div(pitch), window.back.floor_div(pitch))
  within = Span { left: F64(window.left), right: F64(window.right) }

  var lanes = List<Lane>(), starts: List<Int> = [0], regions = UnionFind(), near = List<Stroke>()
  for line in first_line..=last_line {
    y = line * pitch

    // A few lines at a time share the work of passing over the barriers that are far away.
    if (line - first_line) % 20 == 0 {
      band = Rect { ..window, front: y, back: y + 20 * pitch }.grown(radius)
      near = barriers.filter(barrier => barrier.may_touch(band))
    }

    first = lanes.size
    var before = starts[max(starts.size - 2, 0)]
    for span in strokes.free_spans(near, F64(y), within, F64(radius)) {
      while before < first and lanes[before].span.right < span.left { before += 1 }
      for other in before..first {
        if not lanes[other].span.overlaps(span) { break }
        _ = regions.union(other, lanes.size)
      }

      lanes.push(Lane { y, span, region: lanes.size })
    }

    starts.push(lanes.size)
  }

  for edit lane in lanes { lane.region = regions.find(lane.region) }
  Sweep { first_line, starts, lanes }
}

// The lanes of the lines from `front` to `back`.
pub fn Sweep.lanes_between(self, front: Int, back: Int) -> [Lane] {
  first = (front.ceil_div(pitch) - @first_line).clamp(0, @starts.size - 1)
  end = (back.floor_div(pitch) + 1 - @first_line).clamp(first, @starts.size - 1)
  @lanes[@starts[first]..@starts[end]]
}

// The region that's level with this place on the nearest line. There is one if the place is in the
// window, and the circle has half a pitch to spare there.
pub fn Sweep.region_at(self, place: Place) -> Int? {
  y = pitch * strokes.nearest(place.y / F64(pitch))
  @lanes_between(y, y).first_where(lane => lane.span.left <= place.x <= lane.span.right)?.region
}
