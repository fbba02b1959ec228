// The picture that's traced: choosing it, and how it lies.
import icons { Icon }
import uploads
import ../editing/editor { Tool }
import ../editing/placing
import ../map/tools { ToolIcon }
import ../plan/picture { Picture }
import ../state/document
import ../state/pictures
import ../state/session
import ../words
import ./fields { warn_of_leaving_site }

pub view Tracing() {
  <div class="row">
    <uploads.FileButton
      accept="image/png,image/jpeg"
      multiple={false}
      aria-busy={pictures.choose.running}
      on.files={for file in value { pictures.choose(file) }}
    >
      <Icon name={icons.image}/>"Choose a picture"
    </uploads.FileButton>
    if document.plan.picture is not none {
      <button class="ghost end" on.click={document.change(it => it.picture = none)}>
        <Icon name={icons.trash}/>"Remove picture"
      </button>
    }
  </div>
  if document.plan.picture is some(picture) {
    <Placing picture={picture}/>
  } else {
    <p class="note">
      "Trace an aerial photo or a survey. It can be a PNG or a JPEG of up to 10 MB."
    </p>
  }
}

view Placing(picture: Picture) {
  <div class="fade">
    <span aria-hidden="true">"Picture"</span>
    <input
      type="range"
      aria-label="Fade from picture to drawing"
      min="0"
      max="100"
      step="5"
      value={pictures.fade}
      on.input={pictures.set_fade(value)}
    />
    <span aria-hidden="true">"Drawing"</span>
  </div>
  <p id="picture-size">
    "The picture is "
    <b>{words.size(picture)}</b>
    ", with its top left corner {words.feet(picture.left)} ft across and {words.feet(picture.top)} ft down."
  </p>
  <div class="row">
    for tool in [Tool.mark_picture, Tool.move_picture] key tools.label(tool) {
      <button
        class.primary={session.editor.tool == tool}
        aria-pressed={session.editor.tool == tool}
        on.click={begin(tool)}
      >
        <ToolIcon tool={tool}/>"{tools.label(tool)}"
      </button>
    }
    <button on.click={fit_site()}>"Fit site"</button>
  </div>
  <p class="note">
    "Only the part that's on the site shows. Fit site puts the site's right and bottom edges on the picture's."
  </p>
}

// The focus gives the map the keys, and brings it into sight on a phone.
fn begin(tool: Tool) {
  session.choose_tool(tool)
  Window.focus("map")
}

fn fit_site() {
  if placing.fitted(document.plan) is some(next) { return document.commit(next) }
  warn_of_leaving_site()
}

pub view PictureTrouble() {
  match pictures.keeping {
    :kept => {}
    :no_room => <p class="alert warning" role="status">
      "This browser has no room for the picture, so it will go when the page is closed. Download the plan to keep it."
    </p>
    :missing => <p class="alert warning" role="status">
      "This browser doesn't have the plan's picture. Choose the same file again, and it will lie where it did."
    </p>
  }
}
