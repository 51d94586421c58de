import icons { Icon }
import site
import widgets/dialog
import widgets/toasts
import ./desk
import ./views/rounds { RoundsScreen }

const config = site.Config { base: "./" }

view Page() {
  <div class="shell">
    <header>
      <span class="brand"><Icon name={icons.graduation_cap}/>"Branch Allotment"</span>
      <div class="row screen-only"><UndoButtons/></div>
    </header>
    <main class="flow"><RoundsScreen/></main>
  </div>
  <dialog.ConfirmDialog/>
  <toasts.ToastList/>
}

view UndoButtons() {
  <button
    class="ghost icon"
    aria-label="Undo"
    title="Undo"
    disabled={not desk.can_undo}
    on.click={desk.undo_change()}
  >
    <Icon name={icons.undo_2}/>
  </button>
  <button
    class="ghost icon"
    aria-label="Redo"
    title="Redo"
    disabled={not desk.can_redo}
    on.click={desk.redo_change()}
  >
    <Icon name={icons.redo_2}/>
  </button>
}
