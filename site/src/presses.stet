// One press counts once. A gloved finger can press twice and a key can be held down, and the extra
// press would record bolts that nobody has seen, or work a control that nobody aimed at. It can
// come in three ways, and each has its guard here.
import browser

// 1. Done and Undo stay where they are, so a second press would act on the next step. They ignore
// one that's made within this time of the last entry.
const double_press = 400ms

// A press that was made before this is too soon. It's on the clock of an event's `time_stamp`.
var ready_at = 0.0

pub action ignore_for_a_moment() {
  restart if running

  await sleep(double_press)
  ignore_those_so_far()
}

// A busy page gets a press long after it was made, so some may still be on their way.
pub fn ignore_those_so_far() { @ready_at = window.performance.now() }

pub fn is_too_soon(press: PointerEvent) -> Bool {
  ignore_for_a_moment.running or press.time_stamp < @ready_at
}

// 2. A key that's held down outlasts that wait, and would press its button again and again.
pub fn ignore_held_enter(event: KeyEvent) {
  if event.repeat and event.key == "Enter" { event.prevent_default() }
}

// 3. The second half of a double press may land on a control that the first half put there, such as
// the next row's ×. Stet drops it for half a second, but a slow phone can take longer than that to
// get to it. The browser's own count of presses goes by when they were made.
var first_pressed: Element? = none

// Every click on the page comes here first.
pub fn drop_stray_half(click: browser.PointerEvent) {
  target = click.target?.as<Element>() else return
  control = target.closest("button, label") else target
  if click.detail <= 1 {
    @first_pressed = control
  } else if @first_pressed != control {
    click.prevent_default()
    click.stop_propagation()
  }
}
