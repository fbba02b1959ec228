// Asks how far apart two marks on the picture really are. It's over the map, where a phone shows
// it.
import widgets/toasts
import ../editing/lengths
import ../editing/placing
import ../plan/picture { longest_picture_feet }
import ../plan/shape { Point }
import ../state/document
import ../state/session
import ../words

pub view RealDistance(first: Point, second: Point) {
  var typed = ""

  <form on.submit={set_scale(first, second, @typed)}>
    <label for="real-distance">"Real distance"</label>
    <input
      id="real-distance"
      autofocus
      autocapitalize="off"
      autocomplete="off"
      spellcheck="false"
      placeholder={lengths.to_text(first.inches_to(second))}
      value={edit @typed}
      on.keydown.escape={leave()}
    />
    <button class="small primary">"Resize"</button>
  </form>
}

fn set_scale(first: Point, second: Point, typed: Str) {
  inches = lengths.from_text(typed, :foot) else 0
  if inches == 0 {
    return refuse("a length of 1 in or more, written like {lengths.examples}")
  }

  next = placing.scaled(document.plan, first, second, inches) else return refuse(
    "a length that keeps the picture under {longest_picture_feet.with_commas()} ft"
  )
  document.commit(next)
  leave()
  if next.picture is some(picture) { toasts.show("The picture is now {words.size(picture)}.") }
}

fn refuse(wanted: Str) { toasts.show("Real distance: Enter {wanted}.", kind: :error) }

fn leave() {
  session.choose_tool(:select)
  Window.focus("map")
}
