// The map, with the words and buttons that are round it.
import extra/zoomable/buttons
import ../labor/labor { Change }
import ../state/document
import ../state/pictures
import ../state/session
import ../words
import ./backdrop { Backdrop }
import ./camera { Camera, most_zoom }
import ./drawing { Drawing }
import ./overlay { Crosshair, Marks, Overlay }
import ./pointing
import ./readout { Readout }
import ./scale { RealDistance }
import ./steering
import ./tools

pub view SiteMap() {
  <section class="map" aria-label="Map">
    <Guidance/>
    <div class="frame">
      <Layers/>
      <p id="map-keys">
        "Arrows move the selection, or the pointer if there's none. With Shift they move the pointer. "
        "Space clicks, or picks up a corner or the picture."
      </p>
      <buttons.Buttons
        can_zoom_in={pointing.camera.zoom < most_zoom}
        can_zoom_out={pointing.camera != Camera {}}
        on.zoom={pointing.zoom_by(value)}
      />
    </div>
    <Readout
      estimate={session.shown}
      mowers={document.plan.mowers}
      pointer={session.editor.pointer}
    />
  </section>
}

// Halfway along the slider, the whole picture shows through a drawing that's half faded.
view Layers() {
  live letter = pointing.camera.letter_size(document.plan)
  live view_box = pointing.camera.view_box(document.plan)
  live fade = F64(pictures.fade) / 100.0

  if session.shown_plan.picture is some(picture) and pictures.file is some(file) {
    <Backdrop
      plan={document.plan}
      picture={picture}
      file={file}
      view_box={@view_box}
      opacity={min(1.0, 2.0 - 2.0 * @fade)}
    />
  }
  <svg
    id="map"
    role="application"
    aria-label="Site plan"
    aria-describedby="map-keys"
    tabindex="0"
    class.drawing={session.editor.tool is :draw(_) | :mark_picture}
    class.panning={session.editor.tool is :pan | :move_picture}
    class.tracing={pictures.file is not none}
    viewBox={@view_box}
    font-size={@letter}
    on.pointerdown={pointing.press(event)}
    on.pointermove={pointing.move(event)}
    on.pointerup={pointing.lift(event)}
    on.pointercancel={pointing.cancel(event)}
    on.pointerleave={session.hover(none)}
    on.blur={steering.leave()}
    on.wheel.prevent={pointing.turn_wheel(event)}
    on.contextmenu={event.prevent_default()}
  >
    <g id="drawing" opacity={if pictures.file is none { 1.0 } else { @fade }}>
      <Drawing plan={session.shown_plan} estimate={session.shown}/>
    </g>
    <Overlay
      plan={session.shown_plan}
      editor={session.editor}
      is_previewing={session.preview is not none}
      letter={@letter}
      spacing={pointing.handle_spacing}
    />
    if not session.marks.is_empty() { <Marks marks={session.marks}/> }
    if steering.crosshair is some(at) { <Crosshair at={at} letter={@letter}/> }
  </svg>
}

// It says what the change in hand would cost, or else how to use the tool.
view Guidance() {
  <div class="guidance">
    if session.marks is [first, second] {
      <RealDistance first={first} second={second}/>
    } else if session.preview is none or session.is_placing {
      <p id="hint" class="muted">{tools.hint(session.editor)}</p>
    } else {
      <Price change={session.shown.labor.change_from(document.estimate.labor)}/>
    }
    if session.editor.tool is :select
        and (session.editor.is_adding or not session.selected.is_empty()) {
      <button
        class="small"
        class.primary={session.editor.is_adding}
        aria-pressed={session.editor.is_adding}
        on.click={session.toggle_adding()}
      >
        "Select more"
      </button>
    }
    if session.is_placing {
      <button class="small ghost" on.click={session.choose_tool(:select)}>
        if session.editor.tool is :move_picture { "Done" } else { "Cancel" }
      </button>
    }
    if session.is_outlining {
      <button
        class="small"
        disabled={session.editor.outlined(document.plan) is none}
        on.click={session.finish_outline()}
      >
        "Finish"
      </button>
      <button class="small ghost" on.click={session.cancel()}>"Cancel"</button>
    }
  </div>
}

view Price(change: Change) {
  live subject = if session.editor.tool is :draw(kind) {
    "A {kind.name} here"
  } else {
    "This change"
  }

  <p id="price" class.costs={change.total > 0} class.saves={change.total < 0}>
    "{@subject}: " <b>{words.time_change(change.by_hand)}</b> " of hand trimming a season, "
    <b>{words.time_change(change.total)}</b> " in all"
  </p>
}
