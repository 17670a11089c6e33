// The second half of a double press may land on a control that the first half put there, such as
// the next row's ×. Stet drops it for half a second, but a slow phone can take longer than that to
// get to it. The browser's own count of presses goes by when they were made.
import browser

var first_pressed: Element? = none

pub fn drop_stray_half(click: browser.PointerEvent) {
  target = click.target?.as<Element>() else return
  control = target.closest("button, label") else target
  if click.detail <= 1 {
    @first_pressed = control
  } else if @first_pressed != control {
    click.prevent_default()
    click.stop_propagation()
  }
}
