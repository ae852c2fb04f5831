import icons { Icon }
import uploads
import widgets/dialog
import widgets/menus
import ../plan { Plan }
import ../sample
import ../state/desk
import ../state/files

pub view TopBar() {
  var is_opening = false

  <header class="dark">
    <h1><Icon name={icons.ticket}/>"Duty Slips"</h1>
    <button
      class="ghost icon"
      aria-label="Undo"
      data-tip="Undo"
      disabled={not desk.can_undo}
      on.click={desk.step_back()}
    >
      <Icon name={icons.undo_2}/>
    </button>
    <button
      class="ghost icon"
      aria-label="Redo"
      data-tip="Redo"
      disabled={not desk.can_redo}
      on.click={desk.step_forward()}
    >
      <Icon name={icons.redo_2}/>
    </button>
    <menus.Menu class="ghost">
      view label() { "File" <Icon name={icons.chevron_down}/> }
      <menus.MenuItem disabled={desk.is_unreadable} on.click={files.download()}>
        "Save a copy"
      </menus.MenuItem>
      <menus.MenuItem on.click={@is_opening = true}>"Open a saved copy"</menus.MenuItem>
      <menus.MenuItem on.click={files.start_again(Plan())}>"Start a blank plan"</menus.MenuItem>
      <menus.MenuItem on.click={files.start_again(sample.walk)}>
        "Load the sample walk"
      </menus.MenuItem>
    </menus.Menu>
  </header>
  if @is_opening { <OpenDialog on.close={@is_opening = false}/> }
}

view OpenDialog(on.close) {
  fn open(chosen: [File]) {
    files.open(chosen.first() else return)
    on.close()
  }

  <dialog.Dialog aria-label="Open a plan" on.close={on.close()}>
    <h2>"Open a plan"</h2>
    <uploads.DropZone class="empty" on.files={open(value)}>
      <p>"Drop a saved copy here, or"</p>
      <uploads.FileButton accept=".json" on.files={open(value)}>"Choose a file"</uploads.FileButton>
    </uploads.DropZone>
    <footer><button on.click={on.close()}>"Close"</button></footer>
  </dialog.Dialog>
}
