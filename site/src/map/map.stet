// The map: the drawing, and all that the pointer does on it.
import extra/gestures { Pointers }
import extra/zoomable/buttons
import ../plan/shape { Point }
import ../state/document
import ./camera { Camera, Frame, most_zoom }
import ./drawing { Drawing }
import ./readout { Readout }

var camera = Camera {}
var pointers = Pointers.new()
var pointer: Point? = none

fn frame_of(event: PointerEvent) -> Frame { Frame { width: event.width, height: event.height } }

fn point_of(event: PointerEvent) -> Point {
  (x, y) = @camera.place_at(document.plan, frame_of(event), event.x, event.y)
  Point {
    x: x.round().to_int_clamped(0, document.plan.width * 12),
    y: y.round().to_int_clamped(0, document.plan.depth * 12),
  }
}

fn move(event: PointerEvent) {
  if @pointers.move(event) is some(motion) {
    @camera.follow(document.plan, frame_of(event), motion)
  }

  @pointer = point_of(event)
}

pub view SiteMap() {
  <section class="map" aria-label="Map">
    <div class="frame">
      <svg
        id="map"
        role="img"
        aria-label="Site plan"
        viewBox={@camera.view_box(document.plan)}
        font-size={@camera.letter_size(document.plan)}
        on.pointerdown={@pointers.press(event)}
        on.pointermove={move(event)}
        on.pointerup={@pointers.lift(event)}
        on.pointercancel={@pointers.cancel(event)}
        on.pointerleave={@pointer = none}
        on.wheel.prevent={@camera.follow(
          document.plan,
          frame_of(event),
          gestures.wheel(event, always_zooms: true),
        )}
      >
        <Drawing plan={document.plan} estimate={document.estimate}/>
      </svg>
      <buttons.Buttons
        can_zoom_in={@camera.zoom < most_zoom}
        can_zoom_out={@camera != Camera {}}
        on.zoom={@camera = @camera.zoomed(value)}
      />
    </div>
    <Readout estimate={document.estimate} mowers={document.plan.mowers} pointer={@pointer}/>
  </section>
}
