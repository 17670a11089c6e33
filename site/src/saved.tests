import test_tabs { css, open_tab }
import ./visitor {
  banner, check, do_steps, lose, open_file, open_ring, open_top, press, pylon_file, stand_down,
}

with test_tabs

test "the page goes on saying that work isn't being saved, until it is" {
  tab = open_ring(8, 2)
  tab.set_storage_full(true)
  do_steps(tab, 1)
  if tab.is_visible("Dismiss") { tab.click("Dismiss") }
  check(tab, "A", "It failed")
  tab.click("Download this pylon now")
  expect tab.downloads()[0].text().contains(`"passed":false`)

  tab.set_storage_full(false)
  check(tab, "A", "It passed")
  expect not tab.is_visible("Download this pylon now")
  tab.reload()
  expect banner(tab)[0] == "Redoing bolt 1 · step 1 of 2"
}

test "a reload asks first just when it would lose something" {
  set_time_limit(120s)
  tab = open_ring(8, 2)
  (is_full, buttons, field, is_at_risk) = each<(Bool, List<Str>, Text?, Bool)>(
    (false, ["Done"], none, false),
    (true, ["Done"], none, true),
    (true, ["Check wrench A", "It failed"], none, true),
    (true, ["Add a ring", "Save"], none, true),
    (false, ["Design"], none, false),
    (false, ["Design"], "Name", true),
    (false, ["Add a ring"], "Force of pass 2", true),
    (false, ["Add a ring", "Add a pass"], none, true),
    (false, ["Add a ring", "Add a pass", "Cancel", "Discard"], none, false),
  )
  tab.set_storage_full(is_full)
  press(tab, buttons)
  if field is some(label) { tab.type(label, "1000") }
  tab.reload()
  expect tab.browser_messages().has("Leave site?") == is_at_risk
}

test "a reload, or the pylon's file in another browser, shows the same at each step of a changed crew" {
  set_time_limit(120s)
  has_stand_in = each(false, true)
  tab = if has_stand_in { open_top() } else { open_ring(12, 4) }
  if has_stand_in {
    stand_down(tab, "B")
    press(tab, ["Use C instead"])
  } else {
    do_steps(tab, 1)
    lose(tab, "B")
  }

  phone = open_tab("/", browser: "phone")
  parts = css(".banner, .worker :is(b, h3, p), .wrenches :is(li, span), .plan text")
  loop {
    before = tab.texts(parts)
    open_file(phone, pylon_file(tab))
    tab.reload()
    expect tab.texts(parts) == before and phone.texts(parts) == before
    if banner(tab)[1] == "Closing checks" { break }
    do_steps(tab, 1)
  }
}
