// Sorts the map's pointer events into those that move the camera and those that edit the plan.
import browser
import extra/gestures { Pointers }
import ../plan/places { Point }
import ../state/document
import ../state/session
import ./camera as cameras { Camera, Frame }

pub var camera = Camera {}
var pointers = Pointers.new()
var is_panning = false

pub live handle_spacing = @camera.handle_spacing(document.plan)

pub fn zoom_by(factor: F64) { @camera = @camera.zoomed(factor) }

pub fn bring_into_view(point: Point) { @camera.bring_into_view(document.plan, point) }

pub fn turn_wheel(event: PointerEvent) {
  @camera.follow(document.plan, frame_of(event), gestures.wheel(event, always_zooms: true))
}

// A second finger, or any button but the main one, moves the map with every tool.
pub action press(event: PointerEvent) {
  overlap if running

  @pointers.press(event)
  @is_panning = session.editor.tool is :pan or event.button != 0 or @pointers.count() > 1
  if @is_panning { return session.interrupt() }

  // A finger doesn't take the focus until it lifts, and by then a field that's been typed in may
  // have gone with the selection. No other event can come during this wait.
  if browser.document.active_element?.as<HTMLInputElement>() is some(field) {
    field.blur()
    await next_draw()
  }

  session.press(point_of(event), slack_of(event), event.shift, @handle_spacing)
}

pub fn move(event: PointerEvent) {
  if @pointers.count() == 0 { return session.hover(point_of(event)) }
  motion = @pointers.move(event) else return
  if @is_panning {
    @camera.follow(document.plan, frame_of(event), motion)
  } else {
    session.drag_to(point_of(event))
  }
}

pub fn lift(event: PointerEvent) {
  was_pressed_here = @pointers.count() > 0
  @pointers.lift(event)
  if was_pressed_here and not @is_panning { session.release(slack_of(event)) }
}

pub fn cancel(event: PointerEvent) {
  @pointers.cancel(event)
  session.interrupt()
}

fn frame_of(event: PointerEvent) -> Frame { Frame { width: event.width, height: event.height } }

// The point of the site that's nearest to the pointer.
fn point_of(event: PointerEvent) -> Point {
  (x, y) = @camera.place_at(document.plan, frame_of(event), event.x, event.y)
  Point {
    x: x.round().to_int_clamped(0, document.plan.width * 12),
    y: y.round().to_int_clamped(0, document.plan.depth * 12),
  }
}

fn slack_of(event: PointerEvent) -> F64 {
  pixels = if event.touch { 16.0 } else { 9.0 }
  pixels * @camera.inches_per_pixel(document.plan, frame_of(event))
}
