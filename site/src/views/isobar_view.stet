// An isobar with its label, and the line that's still being drawn.
import ../rules/draft { Draft }
import ../rules/geometry { Point }
import ../rules/isobar { Isobar }
import ../rules/shaping { subdivided }
import ./paths { move_to, path }

// The label lies along the line, wherever there's most room between the stations and the edge.
fn label_place(line: Isobar, stations: [Point]) -> Text {
  points = subdivided(line.points)
  rooms = points.map(point => room_at(point, stations))
  best = rooms.find(rooms.max() else 0) else 0
  (before, after) = (points[max(best - 2, 0)], points[min(best + 2, points.size - 1)])
  slope = F64(after.y - before.y).atan2(F64(after.x - before.x)).to_degrees()
  upright = (slope + 90.0).floor_mod(180.0) - 90.0
  "{move_to(points[best])} rotate({upright.round()})"
}

fn room_at(point: Point, stations: [Point]) -> Int {
  to_edge = (point.distance_to_edge() * 3 / 2).pow(2)
  min(to_edge, stations.map(station => station.squared_distance(point)).min() else to_edge)
}

pub view IsobarView(line: Isobar, stations: [Point], is_faulted: Bool, is_lit: Bool) {
  <g class="isobar" class.faulted={is_faulted}>
    if is_lit { <path class="halo" d={path(line.points)}/> }
    <path class="stroke" d={path(line.points)}/>
    <g class="label" transform={label_place(line, stations)}>
      <rect x="-66" y="-27" width="132" height="54" rx="27"/>
      <text y="15">"{line.level}"</text>
    </g>
  </g>
}

pub view DraftView(draft: Draft, blocked_at: Point?) {
  <g class="draft">
    <path class="stroke" d={path(draft.points)}/>
    if not draft.is_anchored() {
      <circle class="loose-end" r="22" transform={move_to(draft.start())}/>
    }
    <circle class="loose-end" r="22" transform={move_to(draft.tip())}/>
    if blocked_at is some(point) {
      <path class="blocked" d={path([draft.tip(), point])}/>
      <path class="stop" d="M-22 -22L22 22M22 -22L-22 22" transform={move_to(draft.tip())}/>
    }
  </g>
}
