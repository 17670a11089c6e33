// The example in README.md. If a step here has to change, so does that.
import test_tabs { css, open_tab }
import ./visitor { banner, press }

with test_tabs

test "README.md's example goes from a first visit, through a failed check, to a finished ring" {
  tab = open_tab("/")
  press(tab, ["Start your own pylon"])
  tab.type("Pylon name", "Tower 14")
  press(tab, ["Save", "Design the first ring"])
  tab.type("Name", "Base")
  tab.type("Bolts", "4")
  press(tab, ["Remove pass 3"])
  expect ["Wrenches", "Force of pass 1", "Force of pass 2"].map(field => tab.value(field))
    == ["2", "400", "900"]
  press(tab, ["Save"])

  expect banner(tab)[1] == "Opening checks"
  press(tab, ["Check A", "It passed", "Check B", "It passed"])
  expect banner(tab)[1..] == ["400 N·m", "Tighten bolts 1 and 3 together."]
  expect tab.texts(css(".worker h3")) == ["Bolt 1", "Bolt 3"]
  press(tab, ["Done", css(".wrenches [data-wrench='1'] button", text: "Check")])
  expect tab.texts(css(".stakes li")) == ["Base: bolt 3"]
  press(tab, ["It failed"])
  expect banner(tab)[1] == "Stop work"

  press(tab, ["Check B", "It passed"])
  expect banner(tab)
    == ["Redoing bolt 3 · step 1 of 2", "By hand", "Slacken the nut and inspect the thread"]
  press(tab, ["Done"])
  expect banner(tab)[2] == "Tighten it again"
  press(tab, ["Done"])
  expect banner(tab)[0] == "Pass 1 · step 2 of 2"
  press(tab, ["Done"])
  expect banner(tab)[1] == "900 N·m"
  press(tab, ["Done", "Done"])

  expect banner(tab)[0] == "Final circuit 1 · step 1 of 2"
  press(tab, ["No nut moved", "No nut moved"])
  expect banner(tab)[1] == "Closing checks"
  press(tab, ["Check A", "It passed", "Check B", "It passed"])
  expect banner(tab)[1] == "Ring finished"
}
