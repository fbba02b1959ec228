// Which part of the plan is in the frame. It's kept as a viewBox, so the browser does the fitting,
// and the frame is only measured when there's an event.
import extra/gestures { Motion }
import ../editing/edits { snap_inches }
import ../plan/places { Point }
import ../plan/plan { Plan }

pub const most_zoom = 32.0

// How much larger than the site the whole picture is, so that its edges can be picked up.
const margin = 1.1

// The frame's size in pixels.
pub data Frame { width: F64, height: F64 }

// `x` and `y` say what's in the middle of the frame, from 0 at one side of the site to 1 at the
// other.
pub data Camera { x: F64 = 0.5, y: F64 = 0.5, zoom: F64 = 1.0 }

// The inches that are sure to be in the frame, across and down.
fn Camera.extent(self, plan: Plan) -> (F64, F64) {
  (width(plan) * margin / @zoom, depth(plan) * margin / @zoom)
}

pub fn Camera.view_box(self, plan: Plan) -> Text {
  (across, down) = @extent(plan)
  [@x * width(plan) - across / 2.0, @y * depth(plan) - down / 2.0, across, down]
    .map(inches => inches.to_fixed(1))
    .join(" ")
}

// A size for lettering, in inches, that looks the same at every zoom.
pub fn Camera.letter_size(self, plan: Plan) -> F64 {
  (across, down) = @extent(plan)
  max(across / 72.0, down / 56.0)
}

// The least distance between the handles on a curve, in inches. They all show at the closest zoom.
pub fn Camera.handle_spacing(self, plan: Plan) -> F64 {
  if @zoom < most_zoom { 2.5 * @letter_size(plan) } else { 0.0 }
}

pub fn Camera.inches_per_pixel(self, plan: Plan, frame: Frame) -> F64 {
  (across, down) = @extent(plan)
  max(across / max(frame.width, 1.0), down / max(frame.height, 1.0))
}

// The place, in inches, that's drawn at a pixel. It may be off the site.
pub fn Camera.place_at(self, plan: Plan, frame: Frame, x: F64, y: F64) -> (F64, F64) {
  scale = @inches_per_pixel(plan, frame)
  (
    @x * width(plan) + (x - frame.width / 2.0) * scale,
    @y * depth(plan) + (y - frame.height / 2.0) * scale,
  )
}

// Keeps what was under a gesture under it, for as long as the site stays in the middle of the
// frame.
pub fn Camera.follow(edit self, plan: Plan, frame: Frame, motion: Motion) {
  (held_x, held_y) = @place_at(plan, frame, motion.x - motion.dx, motion.y - motion.dy)
  @zoom = (@zoom * motion.scale).clamp(1.0, most_zoom)
  (now_x, now_y) = @place_at(plan, frame, motion.x, motion.y)
  @x = (@x + (held_x - now_x) / width(plan)).clamp(0.0, 1.0)
  @y = (@y + (held_y - now_y) / depth(plan)).clamp(0.0, 1.0)
}

pub fn Camera.middle(self, plan: Plan) -> Point {
  Point {
    x: (@x * width(plan)).round().to_int_clamped(0, plan.width * 12),
    y: (@y * depth(plan)).round().to_int_clamped(0, plan.depth * 12),
  }
}

// How many inches an arrow key moves the pointer: a round number that crosses the frame in 120
// steps or fewer.
pub fn Camera.stride(self, plan: Plan) -> Int {
  (across, down) = @extent(plan)
  [snap_inches, 12, 24, 60].first_where(inches => F64(inches * 120) >= max(across, down)) else 120
}

// Moves no further than it has to.
pub fn Camera.bring_into_view(edit self, plan: Plan, point: Point) {
  (x, y, half) = (F64(point.x) / width(plan), F64(point.y) / depth(plan), 0.5 / @zoom)
  @x = @x.clamp(x - half, x + half)
  @y = @y.clamp(y - half, y + half)
}

pub fn Camera.zoomed(self, factor: F64) -> Camera {
  if @zoom * factor <= 1.0 {
    Camera {}
  } else {
    Camera { ..self, zoom: min(@zoom * factor, most_zoom) }
  }
}

fn width(plan: Plan) -> F64 { F64(plan.width * 12) }

fn depth(plan: Plan) -> F64 { F64(plan.depth * 12) }

test "what's under a pinch stays under it" {
  (plan, frame) = (Plan { name: "", width: 100, depth: 50 }, Frame { width: 660.0, height: 600.0 })
  var camera = Camera {}
  camera.follow(plan, frame, Motion { x: 200.0, y: 250.0, dx: 20.0, dy: -10.0, scale: 3.0 })
  (x, y) = camera.place_at(plan, frame, 200.0, 250.0)
  expect (x.round(), y.round()) == (300.0, 220.0)
}
