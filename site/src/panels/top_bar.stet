import icons { Icon }
import uploads
import widgets/menus
import ../commands
import ../plan/starters
import ../state/document
import ../state/files
import ../state/session

pub view TopBar() {
  <header class="top-bar">
    <h1><Icon name={icons.tractor}/>"Mower Reach Planner"</h1>
    <p id="site-name" class="muted">
      "{document.plan.name} · {document.plan.width} by {document.plan.depth} ft"
    </p>
    <button
      class="ghost icon"
      aria-label="Undo"
      data-tip="Undo"
      disabled={not session.can_undo}
      on.click={commands.run(:undo)}
    >
      <Icon name={icons.undo_2}/>
    </button>
    <button
      class="ghost icon"
      aria-label="Redo"
      data-tip="Redo"
      disabled={not document.can_redo}
      on.click={commands.run(:redo)}
    >
      <Icon name={icons.redo_2}/>
    </button>
    <menus.Menu class="ghost">
      view label() { <Icon name={icons.file_plus}/> "New" }
      <menus.MenuItem on.click={await files.start_from(starters.blank())}>
        "Blank site"
      </menus.MenuItem>
      <menus.MenuItem on.click={await files.start_from(starters.sample())}>
        "Sample site"
      </menus.MenuItem>
    </menus.Menu>
    <uploads.FileButton
      class="ghost"
      accept=".json"
      multiple={false}
      on.files={for file in value { files.open(file) }}
    >
      <Icon name={icons.folder_open}/>"Open"
    </uploads.FileButton>
    <button class="ghost" on.click={await files.download()}>
      <Icon name={icons.download}/>"Download"
    </button>
  </header>
  if document.is_unreadable {
    <p class="alert warning" role="alert">
      "The plan that this browser saved can't be read, so this is the sample."
    </p>
  }
}
