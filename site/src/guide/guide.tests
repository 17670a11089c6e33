import test_tabs { css }
import ../visitor { banner, check, do_steps, open_ring, open_saved, pylon_file, slack_rework }

with test_tabs

test "each worker is told their bolt, and which way to go to it" {
  tab = open_ring(14, 3)
  expect banner(tab) == ["Pass 1 · step 1 of 5", "400 N·m", "Tighten bolts 1, 5, and 10 together."]
  expect tab.texts(css(".worker p")) == ["Start here", "Start here", "Start here"]
  do_steps(tab, 1)
  expect tab.texts(css(".worker h3")) == ["Bolt 3", "Bolt 8", "Bolt 12"]
  expect tab.texts(css(".worker p"))
    == ["2 to your left from bolt 1", "3 to your left from bolt 5", "2 to your left from bolt 10"]
  do_steps(tab, 3)
  expect tab.texts(css(".worker b")) == ["Wrench B", "Wrench C"]
  expect tab.texts(css(".worker p"))
    == ["2 to your right from bolt 9", "1 to your left from bolt 13"]
  expect tab.texts(css(".resting")) == ["Resting for this step: wrench A."]
  do_steps(tab, 1)
  expect banner(tab) == ["Pass 2 · step 1 of 5", "900 N·m", "Tighten bolts 1, 5, and 10 together."]
}

test "one worker is sent across the ring, and then the short way round" {
  tab = open_ring(8, 1)
  do_steps(tab, 1)
  expect tab.texts(css(".worker p")) == ["Straight across from bolt 1"]
  do_steps(tab, 7)
  expect tab.texts(css(".worker p")) == ["1 to your left from bolt 8"]
}

fn number(tab: test_tabs.BrowserTab, target: Str, name: Str) -> F64 {
  tab.attribute(target, name)?.to_float() else panic("that's a number")
}

test "a worker sees their own bolt in front, the next one to the left, and their partner across" {
  tab = open_ring(12, 2)
  view_of_b = ".worker[data-wrench='1']"
  expect tab.texts(css("{view_of_b} .own")) == ["7"]
  expect number(tab, css("{view_of_b} .own"), "x").abs() < 0.01
  expect number(tab, css("{view_of_b} .bolt-number", text: "8"), "x") < -50.0
  expect number(tab, css("{view_of_b} .bolt-number", text: "6"), "x") > 50.0
  expect tab.texts(css("{view_of_b} .partner")) == ["A"]
  expect tab.attribute(css("{view_of_b} .partner"), "transform") == "translate(0.0,-31.0)"
}

test "the plan shows which bolts are done, and where the wrenches go" {
  tab = open_ring(8, 2)
  do_steps(tab, 5)
  shown =
    List.filled_by(8, i => tab.attribute(css(".plan [data-bolt='{i + 1}']"), "data-nut") else "")
  expect shown.join(" ") == "visited waiting waiting waiting visited waiting waiting waiting"
  expect tab.texts(css(".plan .tag")) == ["3", "7"]
  expect tab.attribute(css(".plan [data-bolt='3']"), "transform") == "translate(188.0,0.0)"
  expect tab.texts(css("figcaption span")) == ["6 at 400 N·m", "2 at 900 N·m"]
  expect tab.value(css("progress[aria-label='Pass 2']")) == "1"
}

test "the final circuit is repeated until no nut moves" {
  tab = open_ring(4, 2)
  do_steps(tab, 4)
  expect banner(tab)[0] == "Final circuit 1 · step 1 of 2"
  tab.click("Nut 3 moved")
  expect tab.texts(css("#done")) == ["1 nut moved"]
  do_steps(tab, 1)
  expect tab.texts(css("#done")) == ["No nut moved"]

  // A tick that's taken off again doesn't count.
  do_steps(tab, 1)
  expect banner(tab)[0] == "Final circuit 2 · step 1 of 2"
  tab.click("Nut 1 moved")
  tab.click("Nut 1 moved")
  do_steps(tab, 2)
  expect tab.texts(css("figcaption span")) == ["4 settled at 900 N·m"]
}

test "the footpath comes from the side that the worker was on" {
  tab = open_ring(12, 2)
  do_steps(tab, 1)
  expect tab.texts(css(".worker p"))[0] == "3 to your left from bolt 1"
  path = tab.attribute(css(".worker[data-wrench='0'] .footpath polyline"), "points") else ""
  starts_at = path.cut(',').0.to_float() else panic("that's a number")
  expect starts_at > 100.0 and path.ends_with(" 0.0,67.0")
}

test "the plan points each wrench at its bolt, and traces the steps that are done" {
  tab = open_ring(8, 2)
  do_steps(tab, 1)
  expect (tab.attribute(css(".plan .wrench[data-wrench='1']"), "style") else "").contains("270deg")
  expect tab.attribute(css(".plan .trace polygon"), "points") == "0.0,-154.0 0.0,154.0"

  // Wrench A has bolts 1 to 4, so its letter is between bolts 2 and 3.
  expect number(tab, css(".plan .arc[data-wrench='0'] text"), "x").round() == 235.0
  expect number(tab, css(".plan .arc[data-wrench='0'] text"), "y").round() == -97.0
}

test "a worker sees the same nuts done as the plan does" {
  tab = open_ring(8, 2)
  do_steps(tab, 1)
  expect tab.count(css(".worker[data-wrench='0'] [data-nut=visited]")) == 2
  expect tab.count(css(".worker[data-wrench='0'] [data-nut=loose]")) == 6
}

fn warns_of_slack(tab: test_tabs.BrowserTab) -> Bool {
  tab.screen().contains("This ring's rework may leave a nut slack")
}

test "a saved ring whose rework ends by hand is guided as before, under a standing notice" {
  tab = open_saved(slack_rework)
  expect warns_of_slack(tab)
  expect banner(tab) == ["Pass 1 · step 3 of 4", "400 N·m", "Tighten bolts 2 and 6 together."]
  tab.click("Design")
  tab.type("Name", "Footing")
  tab.click("Save")
  expect pylon_file(tab) == slack_rework.replace("\n", "").replace(`"Base"`, `"Footing"`)

  for answer in ["It failed", "It passed"] { check(tab, "A", answer) }
  do_steps(tab, 1)
  expect banner(tab)[..2] == ["Redoing bolt 1 · step 2 of 2", "By hand"] and warns_of_slack(tab)
}

test "the notice of a slack nut is for a replaced bolt's steps too, and not for the sample's" {
  tab = open_ring(8, 2)
  do_steps(tab, 2)
  expect not warns_of_slack(tab)
  expect warns_of_slack(open_saved(pylon_file(tab).replace("tighten_previous", "by_hand")))
}

test "no two numbers touch in any worker's view" {
  set_time_limit(120s)
  (bolts, steps) = each((120, 15), (120, 7), (104, 0), (80, 0), (24, 0))
  tab = open_ring(bolts, 8)
  do_steps(tab, steps)
  for wrench in 0..8 {
    card = ".worker[data-wrench='{wrench}']"
    boxes = tab.bounding_boxes(css("{card} .bolt-number")).sorted_by(box => box.x.to_int() else 0)
    expect boxes.size >= 5 and tab.count(css("{card} .own")) == 1
    for i in 1..boxes.size {
      expect boxes[i].x >= boxes[i - 1].x + boxes[i - 1].width + 2.0
    }
  }
}

test "on a phone, every tick box comes before the button, and they all fit on one screen" {
  set_time_limit(120s)
  tab = open_ring(16, 8)
  tab.resize(390, 700)
  do_steps(tab, 4)
  button = tab.bounding_box("No nut moved")
  boxes = tab.bounding_boxes(css(".moved"))
  expect boxes.size == 8 and boxes.all(box => box.y + box.height <= button.y)
  expect button.y + button.height - boxes[0].y < 400.0
  expect tab.texts(css(".moved, #done")).last() == "No nut moved"
  expect not tab.overflows_horizontally(css("html"))
}
