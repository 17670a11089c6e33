// Once any tab opens a file or starts a new pylon, nothing that was begun on the last pylon may
// change the next, and the person is told why. A line's towers are alike, so pylons are told apart
// by their generation (rules/kept.stet). This file has each guard, and what would get past the
// others without it.
import browser
import widgets/dialog
import widgets/toasts
import ./presses
import ./rules/kept { Replaced }
import ./saved

// The generation of the pylon that this tab shows. saved.stet has to start before this does, and
// they import each other, so the page's first import of either has to be of this file.
pub var shown = saved.generation

// 1. A dialog that's open would send its answer to the next pylon, so it closes. Those on a ring's
// screen go with that screen, whose key has `shown` in it. Any other keeps its state in one of
// these.
pub helper closing_dialog<T: Copy + Owned>() {
  pub var subject: T? = none

  pub fn open(take subject: T) { @subject = subject }

  pub fn close() { @subject = none }

  task close_with_pylon {
    restart on @shown

    close()
  }
}

// This tab has replaced the pylon, so nothing needs explaining.
pub fn follow_this_tab() { @shown = saved.generation }

// Another tab has saved something, which may be a new pylon.
pub fn follow_other_tab() {
  if @shown == saved.generation { return }
  @shown = saved.generation

  // A press that's still on its way was aimed at the last pylon.
  presses.ignore_those_so_far()
  if Window.find("dialog[open]", "open").is_empty() { return }
  say_replaced()

  // A press that's meant for the dialog mustn't land on the step behind it.
  presses.ignore_for_a_moment()
}

// 2. A yes/no question is drawn by Stet, and can't be closed from here. So it stays up, and its yes
// doesn't count.
pub fn confirm(
  title: Str,
  detail: Str = "",
  accept: Str,
  decline: Str? = none,
  is_destructive: Bool = true,
) -> Bool {
  asked_of = @shown
  is_sure = await dialog.confirm(
    title,
    detail: detail,
    accept: accept,
    decline: decline,
    is_destructive: is_destructive,
  )
  if not is_sure { return false }
  reread_or_refuse(asked_of) catch _ { return false }
  true
}

// 3. A file goes on being read after its dialog has closed, and would then erase the next pylon.
// The person was told when the dialog closed.
pub fn read_file(file: File) -> Text? fails Replaced {
  chosen_for = @shown
  text = await Files.read_text(file)
  if @shown != chosen_for { fail Replaced {} }
  text
}

// 4. This tab may not have heard yet, so that nothing has closed. `Kept.change` refuses a change to
// the pylon itself, and whatever is saved apart from it, such as a tick, has to call this first.
pub fn reread_or_refuse(aimed_at: Int) fails Replaced {
  saved.read_again()
  if saved.generation != aimed_at { refuse() }
}

// The page offers only what the rules allow, so if they refuse a change, another tab has got there
// first. It has either replaced the pylon, or done some work on it.
pub fn explain_refusal(aimed_at: Int) {
  reread_or_refuse(aimed_at) catch _ { return }
  toasts.show("That wasn't saved, because the pylon has just changed in another tab.", kind: :error)
}

// 5. A tab with unsaved work keeps that, and never hears. It could then replace a pylon that it has
// never shown, so this asks storage itself.
pub fn refuse_to_erase_unseen() fails Replaced {
  if saved.generation_in_storage() is some(latest) and latest > @shown { refuse() }
}

fn refuse() fails Replaced {
  say_replaced()
  fail Replaced {}
}

// The message stays up, since nobody may be looking at this tab.
action say_replaced() {
  skip if running

  _ = await toasts.show_with_button(
    "The pylon was replaced in another tab, so what was under way here changes nothing.",
    "OK",
    kind: :warning,
    duration: 0s,
  )
}
