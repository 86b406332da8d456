// The two drawings that the handles sit on: the rails from the side, and from above.
import ../rules/posts { Post }
import ../rules/rails { Rails, trestle_count }
import ../rules/roller { Roller }
import ../rules/seat { seat_at }
import ../rules/units { centimeters, lane_length }
import ../show
import ../svg { points }
import ../workshop
import ./sheet { gap_y, height_y, trestle_x, x_of }

pub view HeightDrawing() {
  live rails = workshop.layout.rails
  live level = height_y(centimeters(workshop.trial.run.first().height))
  live corners =
    List.filled_by(trestle_count, i => (trestle_x(i), height_y(F64(@rails.trestles[i].height))))

  <rect class="forbidden" x="0" y="0" width={sheet.width} height={max(@level, 0.0)}/>
  <line class="limit" x1="30" x2={sheet.width} y1={@level} y2={@level}/>
  <text class="warning" x={sheet.width - 6.0} y="13">"Higher than the center can get"</text>
  for cm in [-20, 0, 20, 40, 60] {
    <line class="rule" x1="30" x2={sheet.width} y1={height_y(F64(cm))} y2={height_y(F64(cm))}/>
    <text class="scale" x="25" y={height_y(F64(cm)) + 4.0}>"{cm}"</text>
  }
  for i, post in workshop.plan.posts key i { <Ribbon number={i + 1} post={post}/> }
  <polyline class="rail" points={points(@corners)}/>
  for i, stretch in center_line(@rails, workshop.layout.roller) key i {
    <polyline class="center" points={points(stretch)}/>
  }
  <text class="center-label" x={x_of(0.0)} y={max(@level - 8.0, 13.0)}>"Center"</text>
  <circle class="hub" r="4" cx={x_of(show.pose.x * 100.0)} cy={height_y(show.pose.y * 100.0)}/>
}

// The bar is at the height that the post asks for. Its number is hollow until the rails reach that.
view Ribbon(number: Int, post: Post) {
  live is_low = post.shortfall(workshop.trial.run.course) > 0

  <g class="ribbon" class.low={@is_low} transform="translate({x_of(F64(post.mark))} 0)">
    <path d="M -16 {height_y(F64(post.ribbon))} h 32"/>
    <path class="stem" d="M 0 {height_y(F64(post.ribbon))} V 176"/>
    <circle cy="176" r="7.5"/>
    <text y="180">"{number}"</text>
  </g>
}

// How high the center would be at each place. The line breaks where the roller would drop.
fn center_line(rails: Rails, roller: Roller) -> List<List<(F64, F64)>> {
  var stretches = List<List<(F64, F64)>>(), stretch = List<(F64, F64)>()
  for mark in 0..=lane_length by 5 {
    if seat_at(rails, roller, mark) is some(seat) {
      stretch.push((x_of(F64(mark)), height_y(centimeters(seat.height))))
    } else if not stretch.is_empty() {
      stretches.push(replace(edit stretch, []))
    }
  }

  if not stretch.is_empty() { stretches.push(stretch) }
  stretches
}

pub view GapDrawing() {
  live roller = workshop.layout.roller
  live trestles = workshop.layout.rails.trestles
  live reach = gap_y(F64(@roller.width()), -1.0)

  <rect class="forbidden" x="0" y="0" width={sheet.width} height={@reach}/>
  <rect
    class="forbidden"
    x="0"
    y={2.0 * sheet.middle - @reach}
    width={sheet.width}
    height={@reach}
  />
  <text class="warning" x="6" y={@reach - 5.0} style.text-anchor="start">
    "Past {@roller.width()} cm, the roller drops through"
  </text>
  for side in [-1.0, 1.0] key side.to_int_clamped() {
    y = gap_y(F64(@roller.width()), side)
    <line class="limit" x1="0" x2={sheet.width} y1={y} y2={y}/>
    <polyline
      class="rail"
      points={points(
        List.filled_by(trestle_count, i => (trestle_x(i), gap_y(F64(@trestles[i].gap), side)))
      )}
    />
  }
  <polygon
    class="shadow"
    points={outline(@roller)}
    transform="translate({x_of(show.pose.x * 100.0)} 0)"
  />
}

// The roller from above, with its axle at an x of 0.
fn outline(roller: Roller) -> Text {
  points(
    roller.outline().map(((along, radius)) => (x_of(radius) - x_of(0.0), gap_y(2.0 * along, 1.0)))
  )
}
