// The menu that releases the places of those who haven't replied.
import icons { Icon }
import widgets/dialog
import widgets/menus { Menu, MenuItem }
import widgets/toasts
import ../desk
import ../rules/release { Release, awaited_by }
import ./bulk_reply { left_out }

pub view ReleaseMenu() {
  live rounds = desk.current.rounds.size

  <Menu class="ghost" disabled={awaited_by(desk.current.candidates, @rounds).is_empty()}>
    view label() {
      <Icon name={icons.hourglass}/>"Release places" <Icon name={icons.chevron_down}/>
    }
    for number in 1..=@rounds {
      count = awaited_by(desk.current.candidates, number).size
      <MenuItem disabled={count == 0} on.click={ask_to_release(number)}>
        "{count} awaited {since(number)}"
      </MenuItem>
    }
  </Menu>
}

fn since(number: Int) -> Text {
  if number == 1 { "since round 1" } else { "since round {number} or earlier" }
}

action ask_to_release(number: Int) {
  skip if running

  asked = Release(desk.current, number)
  detail = "Their reply has been awaited {since(number)}. They will lapse, and lose their place in "
    + "the next round unless a Float or a Freeze is recorded first."
  if await dialog.confirm(
    "Release {asked.seen.size.with_noun("candidate", "candidates")}?",
    detail,
    accept: "Release",
    is_destructive: true,
  ) {
    var lapsed = 0
    if desk.attempt((edit office) => lapsed = asked.record(edit office)) {
      said = "{lapsed.with_noun("candidate has", "candidates have")} lapsed."
      toasts.show(said + left_out(asked.seen.size - lapsed), kind: :success)
    }
  }
}
