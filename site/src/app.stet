import icons { Icon }
import router
import site
import widgets/dialog
import widgets/toasts
import ./desk
import ./views/candidates { CandidatesScreen }
import ./views/file_menu { FileMenu, StorageWarnings }
import ./views/guide { RulesButton }
import ./views/places { PlacesScreen }
import ./views/rounds { RoundsScreen }

const config = site.Config { base: "./" }

table Screen | label: Str {
  rounds     | "Rounds"
  candidates | "Candidates"
  places     | "Places"
}

// The screen is named in the query string, so that any host of plain files can serve the page.
live screen = Screen.from_name(router.query("screen") else "") else :rounds

view Page() {
  <div class="shell">
    <header>
      <span class="brand"><Icon name={icons.graduation_cap}/>"Branch Allotment"</span>
      <nav>
        for other in Screen.all {
          <a href="?screen={other.name}" aria-current={if other == @screen { "page" }}>
            {other.label}
          </a>
        }
      </nav>
      <div class="row screen-only"><UndoButtons/><RulesButton/><FileMenu/></div>
    </header>
    <main class="flow">
      <StorageWarnings/>
      match @screen {
        :rounds => <RoundsScreen/>
        :candidates => <CandidatesScreen/>
        :places => <PlacesScreen/>
      }
    </main>
  </div>
  <dialog.ConfirmDialog/>
  <toasts.ToastList/>
}

view UndoButtons() {
  <button
    class="ghost icon"
    aria-label="Undo"
    title="Undo"
    disabled={not desk.can_undo}
    on.click={desk.undo_change()}
  >
    <Icon name={icons.undo_2}/>
  </button>
  <button
    class="ghost icon"
    aria-label="Redo"
    title="Redo"
    disabled={not desk.can_redo}
    on.click={desk.redo_change()}
  >
    <Icon name={icons.redo_2}/>
  </button>
}
