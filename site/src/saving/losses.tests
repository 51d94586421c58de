import random
import test_tabs { BrowserTab, css, in_row, open_tab, wait }
import ../helpers { open_window, open_with, pass_on, saved_office, status_counts }
import ../rules/candidate { Status }
import ../rules/fixtures { five_awaited }
import ../rules/office { Office }

with test_tabs

fn lost_replies(window: BrowserTab) -> List<Text> { window.texts(css(".lost-changes li")) }

fn is_warning(window: BrowserTab) -> Bool { window.is_visible(css(".lost-changes")) }

test "a window names the replies that another has saved over, until that's dismissed" {
  set_time_limit(120s)
  (first, second) = (open_window(five_awaited(), "first"), open_window(five_awaited(), "second"))
  for name in ["B", "C"] { first.click(in_row(name, "Freeze")) }
  second.click(in_row("A", "Freeze"))
  is_heard = each(true, false)
  pass_on(second, first, is_heard: is_heard)
  expect is_warning(first) == is_heard
  first.click(in_row("D", "Float"))
  expect status_counts(first) == "3 awaited, 1 frozen, 1 floating, 1 waiting"
  expect lost_replies(first) == ["Rank 2, B: Frozen", "Rank 3, C: Frozen"]

  pass_on(first, second)
  first.click("Places")
  wait(1h)
  first.reload()
  expect lost_replies(first).size == 2 and not is_warning(second)
  first.click("Dismiss this warning")
  expect not is_warning(first)
  first.reload()
  expect not is_warning(first)
}

test "a window names each lapse that another has saved over, and can't undo that save" {
  (first, second) = (open_window(five_awaited(), "first"), open_window(five_awaited(), "second"))
  for control in ["Release places", "5 awaited since round 1", "Release"] { first.click(control) }
  second.click(in_row("A", "Freeze"))
  pass_on(second, first)
  expect status_counts(first) == "4 awaited, 1 frozen, 1 waiting" and first.is_disabled("Undo")
  expect lost_replies(first)
    == ["1, A", "2, B", "3, C", "4, D", "5, E"].map(who => "Rank {who}: Lapsed")
}

test "a window warns of a lost change that isn't a reply, and names nobody" {
  (first, second) = (open_window(five_awaited(), "first"), open_window(five_awaited(), "second"))
  first.type("Convert unfilled places", "ST")
  second.click(in_row("A", "Freeze"))
  pass_on(second, first)
  expect first.texts(css(".lost-changes :is(p, li)"))
    == ["A change to the candidates, the places or the rounds wasn't kept. Check the latest ones."]
}

test "a window that can't save still names what it had saved and has lost" {
  (first, second) = (open_window(five_awaited(), "first"), open_window(five_awaited(), "second"))
  first.click(in_row("B", "Freeze"))
  first.set_storage_full(true)
  first.click(in_row("C", "Freeze"))
  first.set_storage_full(false)
  second.click(in_row("A", "Freeze"))
  pass_on(second, first)
  expect lost_replies(first) == ["Rank 2, B: Frozen"] and first.is_visible("Download a backup now")
}

test "a change or an Undo in a window that was up to date brings no warning" {
  first = open_with(five_awaited())
  second = open_tab("/")
  for window in [first, second] { window.click("List and replies") }
  first.click(in_row("B", "Freeze"))
  for control in [in_row("B", "Withdraw"), "Undo"] { second.click(control) }
  for window in [first, second] {
    expect status_counts(window) == "4 awaited, 1 frozen, 1 waiting" and not is_warning(window)
  }

  controls: List<Text> =
    each(["Take back round 1", "Take back"], ["File", "Start an empty college", "Replace"])
  for control in controls { second.click(control) }
  expect first.is_visible("No round has been run yet") and not is_warning(first)
}

// A change that staff made, to the reply of the candidate with this id or else to what converts.
data Made { step: Int, id: Int? }

fn office_in(window: BrowserTab) -> Office { saved_office(window) else panic("it can't be read") }

// The ids of those whose replies differ, and none if what converts does.
fn differences(one: Office, other: Office) -> List<Int?> {
  ids = one.candidates.filter(it => not other.candidates.has(it)).map(it => some(it.id))
  if one.college == other.college { ids } else { ids + [none] }
}

test "however late saves arrive, a window warns of just the changes that it showed and has lost" {
  set_time_limit(240s)
  var rng = random.new(each(1..=4))
  windows: List<BrowserTab> = ["a", "b", "c"].map(name => open_window(five_awaited(), name))
  var known = List.filled(3, List<Made>()), named = List.filled(3, Set<Text>())
  var is_warned = List.filled(3, false)
  for step in 0..50 {
    (at, other) = (rng.below(3), rng.below(3))
    window = windows[at]
    var before = office_in(window)
    match rng.below(12) {
      0..=4 => {
        wait(1s)
        window.click(in_row(["A", "B", "C"][rng.below(3)], ["Freeze", "Withdraw"][rng.below(2)]))
      }
      5 => if window.is_enabled("Undo") { window.click("Undo") }
      6 => window.type("Convert unfilled places", ["None", "ST"][rng.below(2)])
      7 => {
        window.reload()
        window.click("List and replies")
      }
      else => {
        pass_on(windows[other], window)
        for id in differences(before, office_in(window)) {
          latest = known[at].last_where(it => it.id == id) else continue
          if known[other].has(latest) { continue }
          is_warned[at] = true
          it = before.candidate(id else continue) else panic("nobody is removed")
          named[at].add("Rank {it.rank}, {it.name}: {Status.of(it).label}")
        }

        known[at] = copy known[other]
        before = office_in(window)
      }
    }

    for id in differences(before, office_in(window)) { known[at].push(Made { step, id }) }
    expect is_warning(window) == is_warned[at] and Set.of(lost_replies(window)) == named[at]
    if is_warned[at] and rng.chance(0.7) {
      window.click("Dismiss this warning")
      (is_warned[at], named[at]) = (false, Set())
    }
  }
}
