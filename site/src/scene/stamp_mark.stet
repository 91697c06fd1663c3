import icons { Icon }
import ../rules/papers { Stamp }

pub table emblem(stamp: Stamp) -> icons.Drawing {
  :photo    => icons.camera
  :health   => icons.heart_pulse
  :passport => icons.book_user
  :customs  => icons.luggage
  :visa     => icons.globe
  :exit     => icons.door_open
}

// A stamp's round mark, for use inside an <svg>. It's only an outline until it has been given.
pub view StampMark(stamp: Stamp, x: F64, y: F64, radius: F64, is_given: Bool = true) {
  <g
    class="mark stamp-{stamp.name}"
    class.given={is_given}
    transform="translate({x} {y}) scale({radius / 18.0})"
  >
    <circle r="18"/>
    <Icon name={emblem(stamp)} class="emblem" x="-12" y="-12" width="24" height="24"/>
  </g>
}
