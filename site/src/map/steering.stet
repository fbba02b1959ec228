// A pointer that the keys steer, so that the map can be used without a mouse.
import ../plan/places { Point }
import ../state/document
import ../state/session
import ./pointing

// Where the keys last left it.
var place: Point? = none

// The mouse takes the pointer over as soon as it moves.
pub live crosshair: Point? = if session.editor.pointer == @place { @place } else { none }

pub live is_holding = session.editor.gesture is :reshaping(_) | :sliding(_)

pub fn step(right: Int, down: Int) {
  (from, stride) = (start(), pointing.camera.stride(document.plan))
  put(on_site((from.x / stride + right) * stride, (from.y / stride + down) * stride))
}

// This is a click, except that it picks up a corner or the picture, and the next one puts that
// down.
pub fn press(adds: Bool) {
  at = start()
  put(at)

  // Every place is within three quarters of a stride of one that the pointer can stop at.
  slack = 0.75 * F64(pointing.camera.stride(document.plan))
  if @is_holding { return session.release(slack) }
  session.press(at, slack, adds, pointing.handle_spacing)
  if not @is_holding { session.release(slack) }
}

pub fn leave() {
  if @crosshair is none { return }
  session.interrupt()
  session.hover(none)
}

fn put(at: Point) {
  @place = at
  pointing.bring_into_view(at)
  if @is_holding { session.drag_to(at) } else { session.hover(at) }
}

// The site may have shrunk since the pointer was left there.
fn start() -> Point {
  at = session.editor.pointer else @place else return pointing.camera.middle(document.plan)
  on_site(at.x, at.y)
}

fn on_site(x: Int, y: Int) -> Point {
  Point { x: x.clamp(0, document.plan.width * 12), y: y.clamp(0, document.plan.depth * 12) }
}
