import test_tabs { BrowserTab, css, in_row, open_tab }
import ../helpers { open_with, reply_elsewhere }
import ../rules/fixtures { small_after_round_1, with_each_reply }

with test_tabs

const leave = "Leave those, and record the rest"
const replace_too = "Replace those too"

fn with_all_selected() -> BrowserTab {
  tab = open_with(with_each_reply())
  for control in ["List and replies", "Select all rows shown"] { tab.click(control) }
  tab
}

fn replies(tab: BrowserTab) -> Text { tab.texts(css(".reply [aria-pressed=true]")).join(" ") }

test "the question counts what would change, and canceling it changes nothing" {
  tab = with_all_selected()
  for (button, expected) in [
    ("Freeze 3", "1 withdrawal, 0 freezes and 0 lapses"),
    ("Float 3", "1 withdrawal, 1 freeze and 0 lapses"),
    ("Withdraw 3", "0 withdrawals, 1 freeze and 0 lapses"),
  ] {
    tab.click(button)
    expect tab.texts(css("dialog b")) == [expected]
    if button == "Float 3" { tab.press("escape") } else { tab.click("Cancel") }
    expect replies(tab) == "Withdraw Freeze Float" and tab.is_disabled("Undo")
  }
}

test "a withdrawal is left or replaced as staff say, and one Undo takes every reply back" {
  (answer, expected, said) = each(
    (leave, "Withdraw Freeze Freeze", "Recorded 2 replies."),
    (replace_too, "Freeze Freeze Freeze", "Recorded 3 replies."),
  )
  tab = with_all_selected()
  for control in ["Freeze 3", answer] { tab.click(control) }
  expect replies(tab) == expected and tab.is_visible(said) and not tab.is_visible("Freeze 3")
  tab.click("Undo")
  expect replies(tab) == "Withdraw Freeze Float" and tab.is_disabled("Undo")
}

test "nothing is asked if no freeze or withdrawal would change" {
  tab = with_all_selected()
  for control in ["Select 1", "Freeze 2"] { tab.click(control) }
  expect replies(tab) == "Withdraw Freeze Freeze" and tab.is_visible("Recorded 2 replies.")
}

test "nothing is asked about a freeze that would be refused either way" {
  var office = small_after_round_1()
  office.decide(1, :withdraw)
  tab = open_with(office)
  for control in ["List and replies", "Select all rows shown", "Freeze 7"] { tab.click(control) }
  expect tab.is_visible("Dev has no place to freeze.") and not tab.is_visible(leave)
  expect tab.is_disabled("Undo")
}

test "what another tab records while the question is open isn't replaced" {
  set_time_limit(120s)
  first = with_all_selected()
  first.click("Float 3")
  reply_elsewhere(first, [("Candidate 2", :withdraw), ("Candidate 3", :freeze)], each(true, false))
  (answer, expected, recorded) = each(
    (leave, "Withdraw Withdraw Freeze", "0 replies"),
    (replace_too, "Float Withdraw Freeze", "1 reply"),
  )
  first.click(answer)
  expect replies(first) == expected
  expect first.is_visible(
    "Recorded {recorded}. Left out 2 candidates whom another tab has changed."
  )
}

test "the question goes if another tab runs the next round" {
  first = with_all_selected()
  first.click("Float 3")
  open_tab("/").click("Run round 2")
  expect not first.is_visible(replace_too) and replies(first) == "Withdraw Freeze Float"
}

test "one candidate's buttons replace a withdrawal without asking" {
  tab = with_all_selected()
  tab.click(in_row("Candidate 1", "Float"))
  expect replies(tab) == "Float Freeze Float"
}

test "a lapse is counted by itself, and is left or replaced as staff say" {
  var office = fixtures.three_offers()
  office.lapse([fixtures.with_id(office, 1)])
  tab = open_with(office)
  for control in ["List and replies", "Select 1", "Select 2", "Withdraw 2"] { tab.click(control) }
  expect tab.texts(css("dialog p"))
    == ["Recording Withdraw for the 2 selected would change 0 withdrawals, 0 freezes and 1 lapse."]
  (answer, expected) = each((leave, "1 withdrawn, 1 lapsed"), (replace_too, "2 withdrawn"))
  tab.click(answer)
  expect helpers.status_counts(tab) == "1 awaited, 2 waiting, {expected}"
}

test "the question's three buttons line up" {
  tab = with_all_selected()
  tab.click("Float 3")
  boxes = [leave, replace_too, "Cancel"].map(label => tab.bounding_box(label))
  expect boxes.all(it => it.x == boxes[0].x and it.width == boxes[0].width)
}
