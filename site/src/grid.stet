// The printed part of the form: days across the top, and river miles down the side.
import ./river { Place }
import ./scale { band_height, band_top, left, right, x_of, y_of }
import ./units { Weekday, at, day, hour, week }

// A rule for every six hours, and a heavier one at each midnight.
pub view TimeRules(from_y: F64, to_y: F64) {
  for time in 0..=week by 6 * hour {
    <line
      class="rule"
      class.midnight={time % day == 0}
      x1={x_of(time)}
      x2={x_of(time)}
      y1={from_y}
      y2={to_y}
    />
  }
  <rect class="frame" x={left} y={from_y} width={right - left} height={to_y - from_y}/>
}

pub view DayHeadings() {
  for weekday in Weekday.all {
    <text class="heading day" x={x_of(at(weekday, 12))} y="14">{weekday.long}</text>
    for hours in [6, 12, 18] {
      <text class="hour" x={x_of(at(weekday, hours))} y="26">{hours.zero_pad(2)}</text>
    }
  }
}

pub view PlaceRows() {
  for place in Place.all {
    y = y_of(place)
    <g class="place {place.kind.name}">
      if place.kind == :shoal {
        <rect x={left} y={band_top(place)} width={right - left} height={band_height}/>
      }
      <line x1={left} x2={right} y1={y} y2={y}/>
    </g>
  }
}

pub view PlaceNames() {
  <text class="heading" x="0" y="14">"MILE"</text>
  for place in Place.all {
    y = y_of(place)
    <g class="place {place.kind.name}">
      <text class="mile" x="22" y={y + 3.0}>"{place.mile}"</text>
      <text class="name" x="31" y={y + 3.0}>{place.title}</text>
    </g>
  }
}
