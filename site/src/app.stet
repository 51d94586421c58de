import icons { Icon }
import router
import site
import widgets/dialog
import widgets/toasts
import widgets/tooltips
import ./desk
import ./rules/office { Office }
import ./saving/unread
import ./views/candidates { CandidatesScreen }
import ./views/file_menu { FileMenu }
import ./views/guide { RulesButton }
import ./views/places { PlacesScreen }
import ./views/rounds { RoundsScreen }
import ./views/storage_warnings { StorageWarnings }

const config = site.Config { base: "./" }

// These two go back on what the office has promised, so no handler calls them without asking.
claim before desk.replace_with(_) { dialog.confirm returned true }
claim before Office.take_back_round(_, _) { dialog.confirm returned true }

// Nor does any discard unread text without asking, since that can't be undone.
claim before unread.discard(_) { dialog.confirm returned true }

// Nor does any let a candidate lapse without asking.
claim before Office.lapse(_, _) { dialog.confirm returned true }

type Screen = rounds | candidates | places

// The screen is named in the query string, so that any host of plain files can serve the page.
live screen = Screen.from_name(router.query("screen") else "") else :rounds

view Page() {
  <div class="shell">
    <header>
      <span class="brand"><Icon name={icons.graduation_cap}/>"Branch Allotment"</span>
      <nav>
        <NavLink to={:rounds}><Icon name={icons.list_ordered}/>"Rounds"</NavLink>
        <NavLink to={:candidates}><Icon name={icons.users}/>"Candidates"</NavLink>
        <NavLink to={:places}><Icon name={icons.armchair}/>"Places"</NavLink>
      </nav>
      <div class="row screen-only"><UndoButtons/><RulesButton/><FileMenu/></div>
    </header>
    <main class="flow">
      match @screen {
        :rounds => <RoundsScreen/>
        :candidates => <CandidatesScreen/>
        :places => <PlacesScreen/>
      }
      <StorageWarnings/>
    </main>
  </div>
  <dialog.ConfirmDialog/>
  <toasts.ToastList/>
  <tooltips.Tooltips/>
}

view NavLink(to: Screen, children: view()) {
  <a href="?screen={to.name}" aria-current={if to == @screen { "page" }}>
    children()
  </a>
}

view UndoButtons() {
  <button
    class="ghost icon"
    aria-label="Undo"
    data-tip="Undo"
    disabled={not desk.can_undo}
    on.click={desk.undo_change()}
  >
    <Icon name={icons.undo_2}/>
  </button>
  <button
    class="ghost icon"
    aria-label="Redo"
    data-tip="Redo"
    disabled={not desk.can_redo}
    on.click={desk.redo_change()}
  >
    <Icon name={icons.redo_2}/>
  </button>
}
