// The buttons that run the clock, the keyboard's shortcuts, and the help.
import icons
import widgets/dialog
import widgets/shortcuts { Command }
import ../rules/camouflage { Pattern }
import ./aim { Way }
import ./cross
import ./icon_button { IconButton }
import ./paint_box
import ./stage
import ./undo

type Action =
  | choose(Pattern?)
  | move(Way, is_painting: Bool)
  | tap
  | carry
  | undo
  | pause
  | hurry
  | help

const commands: List<Command<Action>> = Pattern.all.map(pattern => Command {
  id: Action.choose(pattern),
  label: paint_box.label_of(pattern),
  keys: "{Int(pattern) + 1}",
})
  + [Command { id: Action.choose(none), label: "Move", keys: "m" }]
  + Way.all.map(way => Command {
    id: Action.move(way, false),
    label: "Aim {way.name}",
    keys: way.letter,
  })
  + Way.all.map(way => Command {
    id: Action.move(way, true),
    label: "Paint {way.name}",
    keys: "shift+{way.letter}",
  })
  + [
    Command { id: Action.tap, label: "Tap", keys: "t" },
    Command { id: Action.carry, label: "Pick up or put down a moth", keys: "c" },
    Command { id: Action.undo, label: "Undo", keys: "mod+z" },
    Command { id: Action.pause, label: "Pause", keys: "p" },
    Command { id: Action.hurry, label: "Fast forward", keys: "f" },
    Command { id: Action.help, label: "Help", keys: "?" },
  ]

var listener = shortcuts.Listener()
var is_help_open = false

pub fn press(event: KeyEvent) {
  cross.follow_shift(event)
  match @listener.press(event, commands) else return {
    :move(way, is_painting) => cross.move(way, is_painting)
    _ if event.repeat => {}
    :choose(paint) => paint_box.choose(paint)
    :tap => cross.tap(event.time_stamp)
    :carry => cross.pick_up_or_put_down()
    :undo => undo.take_back()
    :pause => stage.toggle(:paused)
    :hurry => stage.toggle(:fast)
    :help => @is_help_open = true
  }
}

action ask_to_start_over() {
  skip if running

  if await dialog.confirm(
    "Start over?",
    detail: "Your painting will be washed away. Any trial will end, and all trial results will be cleared.",
    accept: "Wash it away",
  ) {
    stage.start_over()
  }
}

pub view Controls() {
  <div role="group" aria-label="Time">
    <IconButton
      label="Pause"
      icon={icons.pause}
      aria-pressed={stage.pace == :paused}
      on.click={stage.toggle(:paused)}
    />
    <IconButton
      label="Fast forward"
      icon={icons.fast_forward}
      aria-pressed={stage.pace == :fast}
      on.click={stage.toggle(:fast)}
    />
    <IconButton label="Start over" icon={icons.rotate_ccw} on.click={ask_to_start_over()}/>
    <IconButton label="Help" icon={icons.info} on.click={@is_help_open = true}/>
  </div>
  <dialog.ConfirmDialog/>
  if @is_help_open { <Help/> }
}

view Help() {
  <dialog.Dialog aria-label="How it works" on.close={@is_help_open = false}>
    <h2>"How it works"</h2>
    <p>
      "Tap the tree to startle the moths. Drag to paint it, and scroll or pinch to look closely."
    </p>
    <p>
      "To rescue a moth, choose Move and hold still on it. Carry it to a better spot, and let go. "
      "Or press C to pick it up, carry it with W, A, S and D, and press C again."
    </p>
    <p>
      "Follow the ringed moth. A spot that it tries gets a green tick if it hides it well, "
      "a red cross if it hides it badly, and a dash if it's in between."
    </p>
    <p>"A bird is quickest to see the pattern that it caught last, so rare moths often slip by."</p>
    <p>
      "At dusk, young moths replace the ones that were eaten. Most of them look like their parents. "
      "Coat the trunk in soot, fast forward through a week, and see who's left!"
    </p>
    <p>
      "Test a guess with a field trial, from the notebook. Try soot against chalk on a sooty trunk. "
      "Or try 900 lichen against 100 clay on bare bark, and then the other way round."
    </p>
    <details><summary>"Keys"</summary><shortcuts.Sheet commands={commands}/></details>
    <div class="way-out">
      <button class="primary" autofocus on.click={@is_help_open = false}>"Back to the tree"</button>
    </div>
  </dialog.Dialog>
}
