// Asks how far apart two marks on the picture really are. It's over the map, where a phone shows
// it.
import widgets/toasts
import ../editing/entries
import ../editing/lengths
import ../panels/fields { accepted }
import ../plan/places { Point }
import ../state/document
import ../state/session
import ../words

pub view RealDistance(first: Point, second: Point) {
  var typed = ""

  <form on.submit={set_scale(first, second, @typed)}>
    <label for="real-distance">"Real distance"</label>
    <input
      id="real-distance"
      autofocus
      autocapitalize="off"
      autocomplete="off"
      spellcheck="false"
      placeholder={lengths.to_text(first.inches_to(second))}
      value={edit @typed}
      on.keydown.escape={leave()}
    />
    <button class="small primary">"Resize"</button>
  </form>
}

fn set_scale(first: Point, second: Point, typed: Str) {
  next = accepted("Real distance", () => entries.real_distance(typed, document.plan, first, second))
    else return
  document.commit(next)
  leave()
  if next.picture is some(picture) { toasts.show("The picture is now {words.size(picture)}.") }
}

fn leave() {
  session.choose_tool(:select)
  Window.focus("map")
}
