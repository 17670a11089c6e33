// Generated histories of a whole pylon, with generated designs, beside a plain model. The model has
// its own rings and its own log, and works out the state of the steel from those alone.
import json { Json }
import ./crew
import ./design { Action, Cause, Design, Percent, ReworkStep }
import ./job { Job }
import ./pattern { Pattern, Turn, WrenchCount }
import ./pylon as pylons { Entry, Pylon, Refusal, Ring }
import ./record { Check, Event, StandDown, StandIn, Step, Work }

type Planned = (Action, Percent)
type Steps = List<Planned> where it.size <= 3

// Small rings get finished, and have bolts that are reopened more than once.
data Sketch {
  spare_bolts: u8,
  wrenches: WrenchCount,
  passes: u8,
  before_tightening: Steps,
  after_tightening: Steps,
}

type Act =
  | work(ring: u8, steps: u8)
  | move_nut(ring: u8)
  | old_work(ring: u8, steps: u8)
  | replace(ring: u8, bolt: u8)
  | check(wrench: u8, passed: Bool)
  | swap_wrench(wrench: u8)
  | stand_down(wrench: u8, passes: Bool)
  | stand_in(ring: u8, place: u8, wrench: u8, steps: u8)
  | undo(ring: u8, times: u8)
  | add_ring(Sketch)
  | revise_ring(ring: u8, Sketch)
  | remove_ring(ring: u8)

type Acts = List<Act> where it.size <= 40

// These come while the wrenches may still be unchecked.
type Opening = List<Act> where it.size <= 6

fn design_of(sketch: Sketch) -> Design {
  planned = sketch.before_tightening
    + [(Action.tighten, 100)]
    + sketch.after_tightening.filter(((action, _)) => action != :tighten)
  steps = planned.map(((action, percent)) => ReworkStep { instruction: "Do it", action, percent })
  Design {
    bolts: max(3, sketch.wrenches) + sketch.spare_bolts % 7,
    wrenches: sketch.wrenches,
    unit: :bar,
    forces: List.filled_by(1 + sketch.passes % 3, pass => 7 + 100 * pass),
    after_replacement: steps,
    after_failed_check: steps.filter(step => step.action is :by_hand | :tighten),
  }
}

data Model { rings: List<Ring> = [], log: List<Entry> = [] }

data Bolt {
  force: Int = 0,
  pass_force: Int = 0,
  turned_by: Set<Int> = Set(),
  for_replacement: List<ReworkStep> = [],
  for_check: List<ReworkStep> = [],
}

data Steel {
  bolts: List<Bolt>,
  wrenches: Int,
  out_wrenches: Set<Int> = Set(),
  stood_down: Set<Int> = Set(),
  // Each place that has a stand-in, with its wrench.
  stand_ins: Map<Int, Int> = Map(),
  // The rest of a pass or circuit that has begun.
  left: List<List<Turn>> = [],
  // Whether the latest round is a circuit, with no nut moved and no rework since it began.
  is_quiet: Bool = false,
  // The wrenches that worked in the latest round, and haven't passed a check since.
  unproven: Set<Int> = Set(),
}

fn steel_of(model: Model, ring: Ring) -> Steel {
  var steel = Steel {
    bolts: List.filled(ring.design.bolts, Bolt {}),
    wrenches: ring.design.wrenches,
  }

  for entry in model.log {
    match entry.event {
      :checked(check) => steel.check(check, ring.design)
      :stood_down(it) => steel.stand_down(it.wrench)
      _ if entry.ring != ring.id => {}
      :stood_in(it) => steel.stand_ins[it.place] = it.wrench
      :replaced(number) => {
        edit bolt = steel.bolts[number]
        (bolt.force, bolt.for_replacement, bolt.for_check) = (0, ring.design.after_replacement, [])
      }
      :worked(work) => {
        is_circuit = work.step.purpose is :round(round) and round >= ring.design.forces.size
        steel.is_quiet =
          is_circuit and work.moved.is_empty() and (steel.is_quiet or steel.left.is_empty())
        steel.work(work.step)
      }
    }
  }

  steel
}

fn Steel.check(edit self, check: Check, design: Design) {
  if check.passed {
    _ = @out_wrenches.swap_remove(check.wrench)
    _ = @stood_down.swap_remove(check.wrench)
    _ = @stand_ins.swap_remove(check.wrench)
    _ = @unproven.swap_remove(check.wrench)
    for edit bolt in @bolts { _ = bolt.turned_by.swap_remove(check.wrench) }
    return
  }

  @out_wrenches.add(check.wrench)
  for edit bolt in @bolts {
    if bolt.turned_by.has(check.wrench) {
      (bolt.force, bolt.for_check) = (0, design.after_failed_check)
    }
  }
}

fn Steel.stand_down(edit self, wrench: Int) {
  @stood_down.add(wrench)
  @stand_ins.retain((_, stand_in) => stand_in != wrench)
  _ = @out_wrenches.swap_remove(wrench)
  for edit bolt in @bolts { _ = bolt.turned_by.swap_remove(wrench) }
}

fn Steel.is_empty(self, place: Int) -> Bool { @stood_down.has(place) and not @stand_ins.has(place) }

// The ring's own letters that would be at work if each that has a stand-in had come back.
fn Steel.letters(self) -> List<Int> {
  List.filled_by(@wrenches, place => Int(place)).filter(place => not @is_empty(place))
}

fn Steel.worker(self, letter: Int) -> Int { @stand_ins.get(letter) else letter }

fn Steel.at_work(self) -> List<Int> { @letters().map(letter => @worker(letter)) }

fn Steel.out_here(self) -> List<Int> { @at_work().filter(wrench => @out_wrenches.has(wrench)) }

// Takes the next step of a pass or circuit off what's left of it.
fn Steel.take_turns(edit self) -> List<Turn> {
  letters = @letters()
  if @left.is_empty() {
    @left = Pattern(@bolts.size, letters.size).steps.map(turns => {
      turns.map(turn => Turn { ..turn, wrench: letters[turn.wrench] })
    })
  }

  whole = @left.remove(0)
  var size = min(whole.size, letters.size)
  while whole.size % size != 0 { size -= 1 }
  var parts: List<List<Turn>> = if whole.size < 3 {
    List.filled_by(whole.size / size, i => List.filled_by(size, j => whole[i + j]))
  } else {
    Pattern(whole.size, size).steps.map(turns => turns.map(turn => whole[turn.bolt]))
  }

  var turns = parts.remove(0)
  @left = parts + @left
  if turns.any(turn => @is_empty(turn.wrench)) {
    for i in 0..turns.size { turns[i].wrench = letters[i] }
  }

  turns.map(turn => Turn { ..turn, wrench: @worker(turn.wrench) })
}

fn Steel.work(edit self, step: Step) {
  expect @out_here().is_empty()
  if step.force is not none {
    for turn in step.turns { @bolts[turn.bolt].turned_by.add(turn.wrench) }
  }

  :rework(item) = step.purpose else {
    expect @bolts.all(bolt => bolt.force == bolt.pass_force and not bolt.is_waiting())
    if @left.is_empty() { @unproven = Set() }
    turns = @take_turns()
    expect step.turns == turns
    for turn in turns { @unproven.add(turn.wrench) }
    force = step.force else panic("a pass has a force")
    for turn in step.turns {
      (@bolts[turn.bolt].force, @bolts[turn.bolt].pass_force) = (force, force)
    }

    return
  }

  planned = match item.cause {
    :replaced_bolt => @bolts[item.bolt].for_replacement.remove(0)
    :faulty_wrench => @bolts[item.bolt].for_check.remove(0)
  }

  away = Int(planned.action == :tighten_next) - Int(planned.action == :tighten_previous)
  target = (item.bolt + away + @bolts.size) % @bolts.size
  is_unfit = away != 0 and not @bolts[target].for_replacement.is_empty()
  force = if planned.action == :by_hand or is_unfit {
    0
  } else {
    (@bolts[target].pass_force * planned.percent + 99) / 100
  }

  expect crew.bolts_of(step) == [target] and (step.force else 0) == force
  usual = Pattern(@bolts.size, @wrenches).steps
    .flat_map(turns => turns.filter(turn => turn.bolt == target))[0].wrench
  expect step.turns[0].wrench == if @is_empty(usual) { @at_work()[0] } else { @worker(usual) }
  if planned.action == :tighten { @bolts[target].force = force }
}

fn Bolt.is_waiting(self) -> Bool { @for_replacement.size + @for_check.size > 0 }

// The ring's wrenches at work that have neither passed a check nor tightened a bolt.
fn Model.unknown_wrenches(self, ring: Ring) -> List<Size> {
  var unknown: List<Size> = steel_of(self, ring).at_work().map(wrench => Size(wrench))
  for entry in @log {
    match entry.event {
      :checked(check) if check.passed => unknown.retain(wrench => wrench != check.wrench)
      :worked(work) if work.step.force is not none => for turn in work.step.turns {
        unknown.retain(wrench => wrench != turn.wrench)
      }
      else => {}
    }
  }

  unknown
}

fn Model.idle_wrenches(self, ring: Ring) -> List<Size> {
  steel = steel_of(self, ring)
  List.filled_by(8, wrench => Size(wrench)).filter(wrench => {
    wrench >= ring.design.wrenches
      and @rings.any(other => other.id != ring.id and wrench < other.design.wrenches)
      and not steel.out_wrenches.has(wrench)
      and not steel.stood_down.has(wrench)
      and not steel.at_work().has(wrench)
  })
}

// Where the ring's entries are in the log.
fn Model.positions(self, ring: Ring) -> List<Int> {
  var positions = List<Int>(), wrenches = List.filled_by(ring.design.wrenches, it => Int(it))
  for at, entry in @log {
    is_own = match entry.event {
      :checked(check) => wrenches.has(check.wrench)
      :stood_down(it) => wrenches.has(it.wrench)
      else => entry.ring == ring.id
    }

    if is_own { positions.push(at) }
    if is_own and entry.event is :stood_in(it) { wrenches.push(it.wrench) }
  }

  positions
}

fn steps_left(job: Job, bolt: Int, cause: Cause) -> Int {
  job.reworks
    .filter(item => item.bolt == bolt and item.cause == cause)
    .sum(item => job.design.steps_after(cause).size - item.done)
}

fn steps_to_end_of_round(steel: Steel) -> Int {
  var ahead = copy steel, steps = 0
  while steps == 0 or not ahead.left.is_empty() {
    _ = ahead.take_turns()
    steps += 1
  }

  steps
}

fn expect_agreement(pylon: Pylon, model: Model) {
  expect pylon.rings == model.rings and pylon.log == model.log
  for ring in model.rings {
    (job, steel) = (pylon.job(ring), steel_of(model, ring))
    unknown = model.unknown_wrenches(ring)
    expect pylon.opening_checks(job) == unknown
    expect pylon.idle_wrenches(job) == model.idle_wrenches(ring)
    expect pylon.entries_of(ring) == model.positions(ring).map(at => model.log[at])
    expect pylon.next_step(job) == if unknown.is_empty() { job.next_step() } else { none }
    expect job.held_up_by().map(wrench => Int(wrench)).sorted() == steel.out_here().sorted()
    expect job.at_work().map(wrench => Int(wrench)) == steel.at_work()
    is_settled =
      steel.is_quiet and steel.left.is_empty() and not steel.bolts.any(bolt => bolt.is_waiting())
    expect job.is_settled() == is_settled
    expect job.is_finished() == (is_settled and steel.bolts.all(bolt => bolt.turned_by.is_empty()))

    // This is what "Ring finished" says.
    if job.is_finished() { expect steel.unproven.is_empty() }
    if not steel.at_work().is_empty() {
      expect job.step_count() - job.order.done.size == steps_to_end_of_round(steel)
    }

    for number, bolt in steel.bolts {
      expect steps_left(job, number, :replaced_bolt) == bolt.for_replacement.size
      expect steps_left(job, number, :faulty_wrench) == bolt.for_check.size
      if job.is_finished() {
        expect bolt.force == ring.design.forces.last() and bolt.turned_by.is_empty()
      }
    }
  }
}

data Site { pylon: Pylon, model: Model = Model {} }

fn Site.pick(self, ring: u8) -> Ring? { @model.rings.get(ring % max(@model.rings.size, 1)) }

fn Site.log(edit self, ring: Int?, event: Event) {
  entry = Entry { at: Moment.from_ms(@model.log.size), ring, event }
  @pylon.add(entry)
  @model.log.push(entry)
}

// The crew tries the step first, and does any opening checks once it has been refused.
fn Site.work(edit self, ring: Ring, moves_nut: Bool = false) {
  step = @pylon.job(ring).next_step() else return
  moved: List<Size> = if moves_nut { [step.turns[0].bolt] } else { [] }
  work = Event.worked(Work { step, moved })
  for wrench in @model.unknown_wrenches(ring) {
    expect @log(ring.id, work) fails Refusal.opening_checks
    @check(wrench, true)
  }

  @log(ring.id, work)
}

data OldFile is Json { name: Text, rings: List<Ring>, log: List<Entry>, next_id: Int }

// A step as the page saved it before there were opening checks. Its file has to open.
fn Site.old_work(edit self, ring: Ring) {
  event = Event.worked(Work { step: @pylon.job(ring).next_step() else return })
  @model.log.push(Entry { at: Moment.from_ms(@model.log.size), ring: ring.id, event })
  next_id = @model.rings[@model.rings.size - 1].id + 1
  file = OldFile { name: @pylon.name, rings: @model.rings, log: @model.log, next_id }
  @pylon = pylons.read(json.encode(file)) else panic("an older pylon doesn't open")
}

// The wrenches that some ring uses, or has borrowed.
fn Site.wrenches(self) -> List<Size> {
  var all = List.filled_by(
    @model.rings.map(ring => Int(ring.design.wrenches)).max() else 0,
    wrench => Size(wrench),
  )
  for entry in @model.log {
    if entry.event is :stood_in(it) and not all.has(it.wrench) { all.push(it.wrench) }
  }

  all
}

// Any number gives one of those, and their own numbers give themselves.
fn Site.pick_wrench(self, number: Int) -> Size? {
  all = @wrenches()
  all.first_where(wrench => wrench == number) else all.get(number % max(all.size, 1))
}

fn Site.check(edit self, wrench: Int, passed: Bool) {
  check = Check { wrench: @pick_wrench(wrench) else return, passed }
  if not passed and @steels()[0].stood_down.has(check.wrench) {
    expect @log(none, :checked(check)) fails Refusal.stood_down
  } else {
    @log(none, :checked(check))
  }
}

fn Site.steels(self) -> List<Steel> { @model.rings.map(ring => steel_of(@model, ring)) }

// The crew tries it first, and checks the wrench once it has been refused.
fn Site.stand_down(edit self, number: Int, passes: Bool) {
  wrench = @pick_wrench(number) else return
  event = Event.stood_down(StandDown { wrench })
  steels = @steels()
  if steels[0].stood_down.has(wrench) {
    expect @log(none, event) fails Refusal.stood_down
    return
  }

  is_out = steels.any(steel => steel.out_wrenches.has(wrench))
  if not is_out and steels.any(steel => steel.bolts.any(bolt => bolt.turned_by.has(wrench))) {
    expect @log(none, event) fails job.Refusal.needs_check
    @check(wrench, passes)
  }

  @log(none, event)
}

// The place is emptied first, if its own wrench has it. Every choice but an idle one is refused.
fn Site.stand_in(edit self, ring: Ring, place: Size, choice: Int) {
  @stand_down(place, true)
  idle = @model.idle_wrenches(ring)
  offers = if steel_of(@model, ring).is_empty(place) { idle } else { [] }
  for wrench in 0..=8 {
    if not offers.has(wrench) {
      expect @log(ring.id, :stood_in(StandIn { wrench, place })) fails _
    }
  }

  wrench = offers.get(choice % max(offers.size, 1)) else return
  @log(ring.id, :stood_in(StandIn { wrench, place }))
}

fn Site.pass_those_at_work(edit self) {
  for wrench in @wrenches() {
    if not @steels()[0].stood_down.has(wrench) { @check(wrench, true) }
  }
}

fn Site.undo(edit self, ring: Ring) {
  at = @model.positions(ring).last() else {
    expect @pylon.undoable(ring) is none
    return
  }

  entry = copy @model.log[at]
  if entry.event is :checked(_) | :stood_down(_) and at + 1 < @model.log.size {
    expect @pylon.undoable(ring) is none
    expect @pylon.undo(ring.id, entry) fails Refusal.cannot_undo
  } else {
    expect @pylon.undoable(ring) == entry
    @pylon.undo(ring.id, entry)
    _ = @model.log.remove(at)
  }
}

fn Site.revise(edit self, ring: Ring, design: Design) {
  if design != ring.design and @model.log.any(entry => entry.ring == ring.id) {
    expect @pylon.revise_ring(ring, "Revised", design) fails Refusal.already_started
    return
  }

  @pylon.revise_ring(ring, "Revised", design)
  for edit it in @model.rings {
    if it.id == ring.id { it = Ring { id: ring.id, name: "Revised", design } }
  }
}

fn Site.act(edit self, act: Act) {
  match act {
    :work(ring, steps) => for _ in 0..=steps % 10 { @work(@pick(ring) else return) }
    :move_nut(ring) => @work(@pick(ring) else return, moves_nut: true)
    :old_work(ring, steps) => for _ in 0..=steps % 3 { @old_work(@pick(ring) else return) }
    :replace(ring, bolt) => if @pick(ring) is some(it) {
      @log(it.id, :replaced(bolt % it.design.bolts))
    }
    :check(wrench, passed) => @check(wrench, passed)

    // A failure stops all work, so most have to be followed by a good check.
    :swap_wrench(wrench) => for passed in [false, true] { @check(wrench, passed) }

    // Work follows, so that the next change of crew may come partway through a split step.
    :stand_down(wrench, passes) => {
      @stand_down(wrench, passes)
      for ring in copy @model.rings { @work(ring) }
    }
    :stand_in(ring, place, wrench, steps) => if @pick(ring) is some(it) {
      @stand_in(it, place % it.design.wrenches, wrench)
      for _ in 0..steps % 4 { @work(it) }
    }
    :undo(ring, times) => for _ in 0..=times % 3 { @undo(@pick(ring) else return) }
    :add_ring(sketch) => {
      design = design_of(sketch)
      @model.rings.push(Ring { id: @pylon.add_ring("Added", design), name: "Added", design })
    }
    :revise_ring(ring, sketch) => @revise(@pick(ring) else return, design_of(sketch))
    :remove_ring(ring) => if @pick(ring) is some(it) {
      @pylon.remove_ring(it)
      @model.rings.retain(other => other.id != it.id)
      @model.log.retain(entry => entry.ring != it.id)
    }
  }
}

test "through any changes to any designs, a pylon agrees with the model, and can be saved and finished" (
  first: Sketch,
  second: Sketch,
  opening: Opening,
  acts: Acts,
) {
  set_time_limit(120s)
  var site = Site { pylon: Pylon("Test") }
  start = [Act.add_ring(first), :add_ring(second)] + opening + [Act.work(0, 2), :work(1, 2)]
  for act in start + acts {
    site.act(act)
    expect_agreement(site.pylon, site.model)
  }

  expect pylons.read(json.encode(site.pylon)) == site.pylon

  // Every ring has wrench A. The others that are stood down stay so to the end.
  site.check(0, true)
  site.pass_those_at_work()
  for ring in copy site.model.rings {
    // With no more trouble, what's left is the rework, the passes and at most two circuits.
    steel = steel_of(site.model, ring)
    rework = steel.bolts.sum(bolt => bolt.for_replacement.size + bolt.for_check.size)
    steps = steps_to_end_of_round(steel)
      + (ring.design.forces.size + 1) * ring.design.bolts.ceil_div(steel.at_work().size)
    for _ in 0..rework + steps { site.work(ring) }
  }

  site.pass_those_at_work()
  expect site.pylon.rings.all(ring => site.pylon.job(ring).is_finished())
  expect_agreement(site.pylon, site.model)
}
