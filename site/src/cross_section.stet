// The selected tow's barges seen end on, over the shoal where they find the least water.
import ./barges { Barge, squat }
import ./desk
import ./passage { shallowest, water_found }
import ./units { day_and_time, feet }

const width = 400.0
const height = 112.0
const waterline = 34.0
const units_per_tenth = 0.5

// A hull's sides stand this far above the water when it's full, in tenths of a foot.
const freeboard = 10

fn y_at(depth: Int) -> F64 { waterline + F64(depth) * units_per_tenth }

pub view CrossSection(trip: Int) {
  (barges, draft_limit) = (desk.current.tow(trip).barges, desk.draft_limit(trip))
  call = shallowest(desk.voyages[trip], desk.current.forecast) else return
  depth = water_found(desk.current.forecast, call)
  count = F64(barges.size)
  spacing = min(64.0, (width - 12.0) / count)

  <figure>
    <svg viewBox="0 0 {width} {height}" role="img" aria-label="The barges over the river bed">
      <rect class="water" y={waterline} width={width} height={height - waterline}/>
      <rect class="bed" y={y_at(depth)} width={width} height={height - y_at(depth)}/>
      for i, barge in barges key i {
        <Section
          trip={trip}
          barge={barge}
          number={i + 1}
          middle={width / 2.0 + (F64(i) + 0.5 - count / 2.0) * spacing}
          beam={spacing * F64(barge.hull.feet_wide) / 39.0}
        />
      }
      <line x1="0" x2={width} y1={y_at(depth - squat)} y2={y_at(depth - squat)}/>
    </svg>
    <figcaption class="hint">
      "Least water: {feet(depth)} at {call.place.title}, {day_and_time(call.arrives)}. "
      "Barges squat {feet(squat)} under way, so they may draw {feet(draft_limit)}."
    </figcaption>
  </figure>
}

view Section(trip: Int, barge: Barge, number: Int, middle: F64, beam: F64) {
  keel = y_at(barge.draft())

  // A light barge would stand taller than the picture, so its sides are drawn short.
  deck = max(8.0, y_at(barge.draft() - barge.hull.full_draft - freeboard))
  heap = 22.0 * F64(barge.tons) / F64(barge.hull.capacity())
  side = middle - beam / 2.0

  <g class="barge" class.aground={barge.draft() > desk.draft_limit(trip)}>
    <path
      class="heap from-{desk.current.booking_of(trip).from.name}"
      d="M{side + 2.0} {deck} Q{middle} {deck - heap} {side + beam - 2.0} {deck}"
    />
    <rect x={side} y={deck} width={beam} height={keel - deck} rx="2"/>
    <text x={middle} y={keel - 7.0}>"{number}"</text>
  </g>
}
