// The bar along the top of the page.
import icons { Icon }
import ./file_buttons { FileButtons }
import ./issuing { IssueButtons }
import ./workspace

pub view Toolbar() {
  <header class="top-bar">
    <span class="app-name"><Icon name={icons.battery_charging}/>"Battery Test Plan Writer"</span>
    <FileButtons/>
    <button
      class="ghost icon"
      aria-label="Undo"
      data-tip="Undo"
      disabled={not workspace.can_undo}
      on.click={workspace.undo()}
    >
      <Icon name={icons.undo_2}/>
    </button>
    <button
      class="ghost icon"
      aria-label="Redo"
      data-tip="Redo"
      disabled={not workspace.can_redo}
      on.click={workspace.redo()}
    >
      <Icon name={icons.redo_2}/>
    </button>
    <IssueButtons/>
  </header>
}
