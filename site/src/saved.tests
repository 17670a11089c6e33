import test_tabs
import ./visitor { banner, check, do_steps, open_ring, press }

with test_tabs

test "the page goes on saying that work isn't being saved, until it is" {
  tab = open_ring(8, 2)
  tab.set_storage_full(true)
  do_steps(tab, 1)
  if tab.is_visible("Dismiss") { tab.click("Dismiss") }
  check(tab, "A", "It failed")
  tab.click("Download this pylon now")
  expect tab.downloads()[0].text().contains(`"passed":false`)

  tab.set_storage_full(false)
  check(tab, "A", "It passed")
  expect not tab.is_visible("Download this pylon now")
  tab.reload()
  expect banner(tab)[0] == "Redoing bolt 1 · step 1 of 2"
}

test "a reload asks first just when it would lose something" {
  set_time_limit(120s)
  tab = open_ring(8, 2)
  (is_full, buttons, field, is_at_risk) = each<(Bool, List<Str>, Text?, Bool)>(
    (false, ["Done"], none, false),
    (true, ["Done"], none, true),
    (true, ["Check wrench A", "It failed"], none, true),
    (true, ["Add a ring", "Save"], none, true),
    (false, ["Design"], none, false),
    (false, ["Design"], "Name", true),
    (false, ["Add a ring"], "Force of pass 2", true),
    (false, ["Add a ring", "Add a pass"], none, true),
    (false, ["Add a ring", "Add a pass", "Cancel", "Discard"], none, false),
  )
  tab.set_storage_full(is_full)
  press(tab, buttons)
  if field is some(label) { tab.type(label, "1000") }
  tab.reload()
  expect tab.browser_messages().has("Leave site?") == is_at_risk
}
