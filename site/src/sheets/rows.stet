// A ring's record as rows, for the screen and for a spreadsheet.
import csv
import fields
import ../rules/design { Design }
import ../rules/forecast
import ../rules/job { Job }
import ../rules/pylon { Entry }
import ../rules/record { Event, Work, at_stake }
import ../words

// Rework that's still to do has no time.
pub data Row {
  number: Int,
  at: Moment?,
  stage: Text,
  wrenches: Text,
  what: Text,
  outcome: Text,
  is_trouble: Bool,
}

pub Row is fields.Fields

// What a row is made from: an entry, or a step of rework that's still to do.
data Item {
  number: Int,
  event: Event,
  done_at: Moment?,
  // The bolts of this ring that it reopened, if it's a failed check.
  reopened: List<Size> = [],
}

fn Item.is_to_do(self) -> Bool { @done_at is none }

// `entries` are the ring's part of the log that the job was made from.
fn items(job: Job, entries: [Entry]) -> List<Item> {
  record = entries.map(entry => entry.event)
  var all = List<Item>()
  for at, entry in entries {
    reopened: List<Size> = match entry.event {
      :checked(check) if not check.passed => at_stake(record[..at], check.wrench).sorted()
      else => []
    }

    all.push(Item { number: all.size + 1, event: entry.event, done_at: entry.at, reopened })
  }

  for event in to_do(job) {
    all.push(Item { number: all.size + 1, event, done_at: none })
  }

  all
}

// The rework steps that have been inserted and aren't done yet.
fn to_do(job: Job) -> List<Event> {
  forecast.rework(job).map(step => Event.worked(Work { step }))
}

pub fn of(job: Job, entries: [Entry]) -> List<Row> {
  items(job, entries).map(item => item.row(job))
}

fn Item.row(self, job: Job) -> Row {
  Row {
    number: @number,
    at: @done_at,
    stage: stage(@event, job.design),
    wrenches: wrenches(@event).map(wrench => @letter(job, wrench)).join(", "),
    what: words.event(@event, job.design),
    outcome: @outcome(job.design),
    is_trouble: @is_to_do() or is_trouble(@event),
  }
}

fn stage(event: Event, design: Design) -> Text {
  match event {
    :worked(work) => if work.step.purpose is :round(round) {
      words.round(round, design)
    } else {
      "Rework"
    }
    :replaced(_) => "Replacement"
    :checked(_) => "Wrench check"
    :stood_down(_) => "Stand-down"
    :stood_in(_) => "Stand-in"
  }
}

fn wrenches(event: Event) -> List<Int> {
  match event {
    :worked(work) => work.step.turns.map(turn => Int(turn.wrench))
    :replaced(_) => []
    :checked(check) => [check.wrench]
    :stood_down(it) => [it.wrench]
    :stood_in(it) => [it.wrench]
  }
}

// With no wrench at work, nobody can say yet whose the waiting rework will be.
fn Item.letter(self, job: Job, wrench: Int) -> Text {
  if @is_to_do() and job.has_none_at_work() { "" } else { words.letter(wrench) }
}

fn is_trouble(event: Event) -> Bool {
  event is :replaced(_) or (event is :checked(check) and not check.passed)
}

// `bolt` narrows the outcome of a step to one of its bolts.
fn Item.outcome(self, design: Design, bolt: Size? = none) -> Text {
  if @is_to_do() { return "To do" }
  match @event {
    :worked(work) if work.step.purpose is :round(round) and design.is_circuit(round) => {
      moved = work.moved.filter(it => bolt is none or bolt == it)
      if moved.is_empty() { "No nut moved" } else { "Moved: {words.bolts(moved)}" }
    }
    :worked(_) => "Done"
    :replaced(_) => "Rework inserted"
    :checked(check) => {
      effect = match (check.passed, @reopened.is_empty()) {
        (true, _) => "Good"
        (false, true) => "Reopened no bolt of this ring"
        (false, false) => "Reopened {words.bolts(@reopened)}"
      }

      with_note(effect, check.note)
    }
    :stood_down(it) => with_note("No steps until it passes a check", it.note)
    :stood_in(it) => "Gets {words.letter(it.place)}'s steps on this ring"
  }
}

fn with_note(effect: Str, note: Str) -> Text {
  if note.is_empty() { effect } else { "{effect}. Note: {note}" }
}

// A step has a line for each of its bolts, so that one bolt's history can be filtered out.
pub fn spreadsheet(job: Job, entries: [Entry]) -> Text {
  var sheet = csv.Writer.for_people(',')
  sheet.write_row([
    "Entry",
    "Time",
    "Stage",
    "Wrench",
    "Bolt",
    "Force ({job.design.unit.symbol})",
    "What",
    "Outcome",
  ])
  for item in items(job, entries) {
    row = item.row(job)
    start = ["{row.number}", row.at.map(at => "{at}") else "", row.stage]
    match item.event {
      :worked(work) => for turn in work.step.turns {
        force = work.step.force.map(amount => "{amount}") else ""
        sheet.write_row(
          start + [
            item.letter(job, turn.wrench),
            "{turn.bolt + 1}",
            force,
            row.what,
            item.outcome(job.design, bolt: turn.bolt),
          ]
        )
      }
      :replaced(bolt) => sheet.write_row(start + ["", "{bolt + 1}", "", row.what, row.outcome])
      :checked(_) | :stood_down(_) | :stood_in(_) =>
        sheet.write_row(start + [row.wrenches, "", "", row.what, row.outcome])
    }
  }

  // Excel needs this mark to read the text as UTF-8.
  "\u{feff}{sheet.take_text()}"
}
