// Runs the colony's world, or a field trial in its place. Both belong to the task `play`, and the
// rest of the page sends it commands, which wait for the next frame.
import browser
import shading { Vec2 }
import storage
import ../picture/scene { Scene }
import ../rules/bark { Stroke }
import ../rules/camouflage { Pattern }
import ../rules/journal { Entry, Journal, Sketch }
import ../rules/outcome { Outcome }
import ../rules/painter { Gesture, Painter }
import ../rules/plan { Plan }
import ../rules/trial { Trial }
import ../rules/world { World, only_moths_changed, only_paint_changed, step_seconds }
import ./autosave { Saver }
import ./camera
import ./display
import ./frames { Stepper }
import ./hand
import ./report { Reporter }

// A tap's x and y are in pixels, and say where to show its count.
pub type Command =
  | tap(place: Vec2, x: F64, y: F64)
  | paint(Stroke, Gesture)
  | coat(Pattern)
  | undo
  | pick_up(Vec2)
  | carry(Vec2)
  | let_go(Vec2)
  | begin_trial(Plan)
  | end_trial

pub data Finding { moths: Int, x: F64, y: F64 }

pub table Pace | speed: F64 {
  paused       | 0.0
  normal       | 1.0
  fast         | 5.0
}

// What the bucket and Undo need to know. Brushwork is paint of her own that no coat has covered.
data PaintStatus { has_brushwork: Bool = false, can_undo: Bool = false }

// The plan of the trial that's showing, if there is one, and what it found, once it's over.
pub var trial_plan: Plan? = none
pub var trial_outcome: Outcome? = none
pub live is_trial_on = @trial_plan is not none

live saved_journal = storage.slot<Journal>("trials", Journal {}, area: :tab)
pub live results = @saved_journal.value.entries

// The colony keeps its own pace while it's put aside.
var colony_pace = Pace.normal
var trial_pace = Pace.normal
pub live pace = if @is_trial_on { @trial_pace } else { @colony_pace }

pub var has_tapped = false
pub var finding: Finding? = none

var seed = 1
var screen: HTMLCanvasElement? = none
var waiting: List<Command> = []

// `settled` is what the painter said at the last frame. The page goes by `expected`, which is the
// same unless commands are waiting.
var settled = PaintStatus { has_brushwork: autosave.painting is not none }
live expected = expected_after(@settled, @waiting)
pub live has_painted = @expected.has_brushwork
pub live can_undo = @expected.can_undo

// It errs toward yes: any stroke may touch the trunk, and any Undo may bring back brushwork.
fn expected_after(before: PaintStatus, commands: [Command]) -> PaintStatus {
  var status = before
  for command in commands {
    match command {
      :paint(_, _) => status = PaintStatus { has_brushwork: true, can_undo: true }
      :coat(_) => status = PaintStatus { has_brushwork: false, can_undo: true }
      :undo => status.has_brushwork = true
      else => {}
    }
  }

  status
}

pub fn mount(canvas: HTMLCanvasElement) { @screen = canvas }

pub fn send(command: Command) {
  // Only a tap on the colony itself can end the colony's pause.
  claim if command is not :tap(_, _, _) or old @trial_plan is not none {
    @colony_pace == old @colony_pace
  }

  match command {
    :begin_trial(chosen) => switch_to(chosen)
    :end_trial => switch_to(none)
    :tap(_, _, _) if @pace == :paused => toggle(:paused)
    else => {}
  }

  @waiting.push(command)
}

fn switch_to(chosen: Plan?) {
  (@trial_plan, @trial_outcome, @trial_pace, @finding) = (chosen, none, :normal, none)
}

pub fn toggle(wanted: Pace) {
  claim if old @trial_plan is not none { @colony_pace == old @colony_pace }

  next = if @pace == wanted { Pace.normal } else { wanted }
  if @is_trial_on { @trial_pace = next } else { @colony_pace = next }
}

pub fn start_over() {
  send(:end_trial)
  (@seed, @colony_pace) = (@seed + 1, :normal)
  camera.reset()
  @settled = PaintStatus {}
  autosave.forget()
  @saved_journal.set(Journal {})
}

task play {
  run while @screen is some(canvas)
  restart on @seed

  camera.measure(canvas)
  var world = World(@seed, painting: autosave.painting), trial: Trial? = none
  var painter = Painter(autosave.painting is not none)
  var saver = Saver(world.bark), stepper = Stepper(), reporter = Reporter(), scene: Scene? = none
  var frame = await frames.first()
  loop {
    frame = await frames.after(frame)
    camera.measure(canvas)

    sent = obey_all_waiting(edit world, edit painter, edit trial)
    saver.keep_up(world.bark, frame, sent.last() is some(:undo))

    pass_time(stepper.steps_in(frame.seconds * @pace.speed), edit world, edit trial)
    has_new_result = record_once_over(trial)

    // The figures mustn't be left over from another world, or lag behind a trial's result.
    has_switched = sent.any(command => command is :begin_trial(_) | :end_trial)
    shown = on_show(world, trial)
    reporter.keep_up(shown, frame.time_ms, has_switched or has_new_result)
    display.draw(edit scene, canvas, shown)
  }
}

// Returns the commands that were waiting.
fn obey_all_waiting(edit world: World, edit painter: Painter, edit trial: Trial?) -> List<Command> {
  sent = replace(edit @waiting, [])
  for command in sent { obey(command, edit world, edit painter, edit trial) }
  @settled = PaintStatus { has_brushwork: painter.has_brushwork, can_undo: painter.can_undo() }
  hand.finish_reaching(world)
  sent
}

fn obey(command: Command, edit world: World, edit painter: Painter, edit trial: Trial?) {
  // A tap is made where it was asked for, and the count that's announced is the world's own.
  claim before World.tap(_, at) { command is :tap(place, _, _) and identical(at, place) }
  claim before announce(found) { last World.tap returned count and found.moths == count }

  // No tap goes unanswered until a trial is over, and no other command startles the moths.
  spec stands_still = old trial is some(running) and running.is_over()
  claim World.tap.calls.size == Int(command is :tap(_, _, _) and not stands_still)
  claim announce.calls.size == World.tap.calls.size

  // All paint goes through the painter, so that it can be taken back, and no Undo is dropped.
  claim Painter.paint.calls.size == Int(command is :paint(_, _) and old trial is none)
  claim Painter.coat.calls.size == Int(command is :coat(_) and old trial is none)
  claim Painter.undo.calls.size == Int(command is :undo and old trial is none)

  // Painting and undoing change no moth, bird, count or hour, and don't end a pause.
  claim if command is not :tap(_, _, _) | :pick_up(_) | :carry(_) | :let_go(_) {
    only_paint_changed(old world, world) and @colony_pace == old @colony_pace
  }

  // Her hand goes where it was sent. It changes no paint and nothing about Undo, and ends no pause.
  claim before World.pick_up(_, at) { command is :pick_up(place) and identical(at, place) }
  claim before World.carry(_, at) { command is :carry(place) and identical(at, place) }
  claim before World.let_go(_, at) { command is :let_go(place) and identical(at, place) }
  claim World.pick_up.calls.size == Int(command is :pick_up(_) and old trial is none)
  claim World.carry.calls.size == Int(command is :carry(_) and old trial is none)
  claim World.let_go.calls.size == Int(command is :let_go(_) and old trial is none)
  claim if command is :pick_up(_) | :carry(_) | :let_go(_) {
    only_moths_changed(old world, world)
      and identical(painter, old painter)
      and identical(trial, old trial)
      and @colony_pace == old @colony_pace
  }

  // From its beginning to its end, a trial changes nothing about the colony, or about Undo.
  claim if old trial is not none or command is :begin_trial(_) | :end_trial {
    identical(world, old world) and identical(painter, old painter)
  }

  // All that a trial takes from the colony is the trunk.
  claim if command is :begin_trial(chosen) { identical(trial, some(Trial(world.bark, chosen))) }
  claim if command is :end_trial { trial is none }
  claim if command is :paint(_, _) | :coat(_) | :undo { identical(trial, old trial) }

  match command {
    :begin_trial(chosen) => trial = Trial(world.bark, chosen)
    :end_trial => trial = none
    :tap(place, x, y) => if edit trial is some(running) {
      announce(Finding { moths: running.tap(place) else return, x, y })
    } else {
      announce(Finding { moths: world.tap(place), x, y })
    }
    _ if trial is not none => {}  // A trial locks the painting, and keeps her hand off the moths.
    :paint(stroke, gesture) => painter.paint(edit world.bark, stroke, gesture)
    :coat(pattern) => painter.coat(edit world.bark, pattern)
    :undo => painter.undo(edit world.bark)
    :pick_up(place) => _ = world.pick_up(place)
    :carry(place) => world.carry(place)
    :let_go(place) => world.let_go(place)
  }
}

action announce(found: Finding) {
  restart if running

  @has_tapped = true
  @finding = found
  await sleep(3s)
  @finding = none
}

fn pass_time(steps: Int, edit world: World, edit trial: Trial?) {
  for _ in 0..steps { step(edit world, edit trial) }
  hand.open_if_empty(world)
}

fn step(edit world: World, edit trial: Trial?) {
  // Time stands still for the colony just while there's a trial.
  claim if old trial is not none { identical(world, old world) and Trial.step.calls.size == 1 }
  claim if old trial is none { World.step.calls.size == 1 }
  claim (trial is none) == (old trial is none)

  if edit trial is some(running) { running.step() } else { world.step(F32(step_seconds)) }
}

// Returns true only the first time that it finds the trial over.
fn record_once_over(trial: Trial?) -> Bool {
  if trial is some(running) and running.is_over() and @trial_outcome is none {
    record(running)
    return true
  }

  false
}

fn record(trial: Trial) {
  proved require trial.is_over()

  entry = Entry { outcome: Outcome.of(trial), sketch: Sketch.of(trial.world.bark) }
  @trial_outcome = entry.outcome
  @saved_journal.change(it => it.add(entry))
}

fn on_show(world: World, trial: Trial?) -> read World {
  if trial is some(running) { running.world } else { world }
}
