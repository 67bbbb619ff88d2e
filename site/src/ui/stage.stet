// Runs the colony's world, or a field trial in its place, and draws it. Both belong to one task,
// and the rest of the page sends it commands.
import browser
import shading { Vec2 }
import storage
import ../picture/scene { Scene }
import ../rules/bark { Stroke }
import ../rules/camouflage { Pattern }
import ../rules/day
import ../rules/journal { Entry, Journal, Sketch }
import ../rules/outcome { Outcome }
import ../rules/painter { Gesture, Painter }
import ../rules/plan { Plan }
import ../rules/trial { Trial }
import ../rules/world { World, only_moths_changed, only_paint_changed, step_seconds }
import ./autosave { Saver }
import ./camera
import ./display
import ./frames { Stepper }
import ./report { Reporter }

// A tap's x and y are in pixels, and say where to show its count.
pub type Command =
  | tap(place: Vec2, x: F64, y: F64)
  | paint(Stroke, Gesture)
  | coat(Pattern)
  | undo
  | pick_up(Vec2)
  | carry(Vec2)
  | let_go(Vec2)
  | begin_trial(Plan)
  | end_trial

pub data Finding { moths: Int, x: F64, y: F64 }

pub table Pace | speed: F64 {
  paused       | 0.0
  normal       | 1.0
  fast         | 5.0
}

// The plan of the trial that's showing, if there is one, and what it found, once it's over.
pub var trial_plan: Plan? = none
pub var trial_outcome: Outcome? = none
pub live is_trial_on = @trial_plan is not none

// The colony keeps its own pace while it's put aside.
var colony_pace = Pace.normal
var trial_pace = Pace.normal
pub live pace = if @is_trial_on { @trial_pace } else { @colony_pace }

pub var has_tapped = false

live saved_journal = storage.slot<Journal>("trials", Journal {}, area: :tab)
pub live results = @saved_journal.value.entries

// Whether the trunk may have brushwork of the visitor's own.
pub var has_painted = autosave.painting is not none

// Whether she has picked up a moth, and has yet to let go.
pub var is_hand_closed = false

pub var can_undo = false
pub var finding: Finding? = none
var seed = 1
var screen: HTMLCanvasElement? = none
var commands: List<Command> = []

pub fn mount(canvas: HTMLCanvasElement) { @screen = canvas }

// A command waits for the next frame. Until then, the page assumes that it'll leave something to
// take back, that an Undo will bring back brushwork, and that a hand will find a moth.
pub fn send(command: Command) {
  // Only a tap on the colony itself can end the colony's pause.
  claim if command is not :tap(_, _, _) or old @trial_plan is not none {
    @colony_pace == old @colony_pace
  }

  match command {
    :paint(_, _) => (@has_painted, @can_undo) = (true, true)
    :coat(_) => (@has_painted, @can_undo) = (false, true)
    :undo => @has_painted = true
    :pick_up(_) => @is_hand_closed = true
    :carry(_) => {}
    :let_go(_) => @is_hand_closed = false
    :begin_trial(chosen) => switch_to(chosen)
    :end_trial => switch_to(none)
    :tap(_, _, _) => if @pace == :paused { toggle(:paused) }
  }

  @commands.push(command)
}

// Waits for the frame that settles whether the hand found a moth.
pub fn finds_a_moth() -> Bool {
  while @commands.any(command => command is :pick_up(_)) { _ = await Window.next_frame() }
  @is_hand_closed
}

fn switch_to(chosen: Plan?) {
  (@trial_plan, @trial_outcome, @trial_pace, @finding) = (chosen, none, :normal, none)
}

pub fn toggle(wanted: Pace) {
  claim if old @trial_plan is not none { @colony_pace == old @colony_pace }

  next = if @pace == wanted { Pace.normal } else { wanted }
  if @is_trial_on { @trial_pace = next } else { @colony_pace = next }
}

pub fn start_over() {
  send(:end_trial)
  (@seed, @colony_pace) = (@seed + 1, :normal)
  camera.reset()
  (@has_painted, @can_undo) = (false, false)
  autosave.forget()
  @saved_journal.set(Journal {})
}

task play {
  run while @screen is some(canvas)
  restart on @seed

  camera.measure(canvas)
  var world = World(@seed, painting: autosave.painting), trial: Trial? = none, scene: Scene? = none
  var painter = Painter(autosave.painting is not none), saver = Saver(world.bark)
  var frame = await frames.first(), stepper = Stepper(), reporter = Reporter()
  loop {
    frame = await frames.after(frame)
    camera.measure(canvas)
    sent = replace(edit @commands, [])
    for command in sent { obey(command, edit world, edit painter, edit trial) }
    (@has_painted, @can_undo) = (painter.has_brushwork, painter.can_undo())

    saver.keep_up(world.bark, frame, sent.last() is some(:undo))
    for _ in 0..stepper.steps_in(frame.seconds * @pace.speed) { step(edit world, edit trial) }

    // Dusk may take a moth just before she lets go, and her C mustn't then pick up another.
    if world.colony.held is none and day.phase(world.time) != :dusk { @is_hand_closed = false }

    // The figures mustn't be left over from another world, or lag behind a trial's result.
    has_new_result = record_once_over(trial)
    has_switched = sent.any(command => command is :begin_trial(_) | :end_trial)
    shown = on_show(world, trial)
    reporter.keep_up(shown, frame.time_ms, has_new_result or has_switched)
    display.draw(edit scene, canvas, shown)
  }
}

fn on_show(world: World, trial: Trial?) -> read World {
  if trial is some(running) { running.world } else { world }
}

fn step(edit world: World, edit trial: Trial?) {
  // Time stands still for the colony just while there's a trial.
  claim if old trial is not none { identical(world, old world) and Trial.step.calls.size == 1 }
  claim if old trial is none { World.step.calls.size == 1 }
  claim (trial is none) == (old trial is none)

  if edit trial is some(running) { running.step() } else { world.step(F32(step_seconds)) }
}

// Returns true only the first time that it finds the trial over.
fn record_once_over(trial: Trial?) -> Bool {
  if trial is some(running) and running.is_over() and @trial_outcome is none {
    record(running)
    return true
  }

  false
}

fn record(trial: Trial) {
  proved require trial.is_over()

  entry = Entry { outcome: Outcome.of(trial), sketch: Sketch.of(trial.world.bark) }
  @trial_outcome = entry.outcome
  @saved_journal.change(it => it.add(entry))
}

fn obey(command: Command, edit world: World, edit painter: Painter, edit trial: Trial?) {
  // A tap is made where it was asked for, and the count that's announced is the world's own.
  claim before World.tap(_, at) { command is :tap(place, _, _) and identical(at, place) }
  claim before announce(found) { last World.tap returned count and found.moths == count }

  // No tap goes unanswered until a trial is over, and no other command startles the moths.
  spec stands_still = old trial is some(running) and running.is_over()
  claim World.tap.calls.size == Int(command is :tap(_, _, _) and not stands_still)
  claim announce.calls.size == World.tap.calls.size

  // All paint goes through the painter, so that it can be taken back, and no Undo is dropped.
  claim Painter.paint.calls.size == Int(command is :paint(_, _) and old trial is none)
  claim Painter.coat.calls.size == Int(command is :coat(_) and old trial is none)
  claim Painter.undo.calls.size == Int(command is :undo and old trial is none)

  // Painting and undoing change no moth, bird, count or hour, and don't end a pause.
  claim if command is not :tap(_, _, _) | :pick_up(_) | :carry(_) | :let_go(_) {
    only_paint_changed(old world, world) and @colony_pace == old @colony_pace
  }

  // Her hand goes where it was sent. It changes no paint and nothing about Undo, and ends no pause.
  claim before World.pick_up(_, at) { command is :pick_up(place) and identical(at, place) }
  claim before World.carry(_, at) { command is :carry(place) and identical(at, place) }
  claim before World.let_go(_, at) { command is :let_go(place) and identical(at, place) }
  claim World.pick_up.calls.size == Int(command is :pick_up(_) and old trial is none)
  claim World.carry.calls.size == Int(command is :carry(_) and old trial is none)
  claim World.let_go.calls.size == Int(command is :let_go(_) and old trial is none)
  claim if command is :pick_up(_) | :carry(_) | :let_go(_) {
    only_moths_changed(old world, world)
      and identical(painter, old painter)
      and identical(trial, old trial)
      and @colony_pace == old @colony_pace
  }

  // From its beginning to its end, a trial changes nothing about the colony, or about Undo.
  claim if old trial is not none or command is :begin_trial(_) | :end_trial {
    identical(world, old world) and identical(painter, old painter)
  }

  // All that a trial takes from the colony is the trunk.
  claim if command is :begin_trial(chosen) { identical(trial, some(Trial(world.bark, chosen))) }
  claim if command is :end_trial { trial is none }
  claim if command is :paint(_, _) | :coat(_) | :undo { identical(trial, old trial) }

  match command {
    :begin_trial(chosen) => trial = Trial(world.bark, chosen)
    :end_trial => trial = none
    :tap(place, x, y) => if edit trial is some(running) {
      announce(Finding { moths: running.tap(place) else return, x, y })
    } else {
      announce(Finding { moths: world.tap(place), x, y })
    }
    _ if trial is not none => {}  // A trial locks the painting, and keeps her hand off the moths.
    :paint(stroke, gesture) => painter.paint(edit world.bark, stroke, gesture)
    :coat(pattern) => painter.coat(edit world.bark, pattern)
    :undo => painter.undo(edit world.bark)
    :pick_up(place) => @is_hand_closed = world.pick_up(place)
    :carry(place) => world.carry(place)
    :let_go(place) => {
      world.let_go(place)
      @is_hand_closed = false
    }
  }
}

action announce(found: Finding) {
  restart if running

  @has_tapped = true
  @finding = found
  await sleep(3s)
  @finding = none
}
