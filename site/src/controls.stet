// The controls for the town as a whole, and the keyboard.
import widgets/dialog
import widgets/shortcuts { Command }
import ./aim { Tool }
import ./pace { Speed }
import ./session
import ./tools

type Action = pick_up(Tool) | undo | stop_or_go | cancel_drag

const commands: List<Command<Action>> = [
  Command { id: :pick_up(:lay), label: Tool.lay.label, keys: "t" },
  Command { id: :pick_up(:split), label: Tool.split.label, keys: "b" },
  Command { id: :pick_up(:dig), label: Tool.dig.label, keys: "d" },
  Command { id: :pick_up(:post), label: Tool.post.label, keys: "l" },
  Command { id: :undo, label: "Undo your last order", keys: "mod+z" },
  Command { id: :stop_or_go, label: "Stop, or go on", keys: "s" },
  Command { id: :cancel_drag, label: "Cancel a drag", keys: "escape" },
]

var listener = shortcuts.Listener()

pub fn press(event: KeyEvent) {
  match @listener.press(event, commands) else return {
    :pick_up(tool) => tools.pick_up(tool)
    :undo => session.undo()
    :stop_or_go => pace.stop_or_go()
    :cancel_drag => tools.withdraw()
  }
}

fn start_again() {
  if await dialog.confirm(
    "Go back to the first three blowers?",
    accept: "Go back",
    is_destructive: true,
  ) {
    session.start_again()
  }
}

pub view Controls() {
  var shows_help = false

  <div class="speeds" role="group" aria-label="Speed">
    for speed in Speed.all {
      <button aria-pressed={pace.speed == speed} on.click={pace.set_speed(speed)}>
        {speed.label}
      </button>
    }
  </div>
  <label>
    <input
      type="checkbox"
      role="switch"
      checked={session.has_engineer}
      on.change={session.employ_engineer(checked)}
    />
    "Let the city engineer build too"
  </label>
  <div class="pairs">
    <button on.click={@shows_help = true}>"How it works"</button>
    <button on.click={await start_again()}>"Start again"</button>
  </div>
  if @shows_help { <Help on.close={@shows_help = false}/> }
  <dialog.ConfirmDialog/>
}

view Help(on.close) {
  <dialog.Dialog class="help" aria-label="How it works" on.close={on.close()}>
    // The focus begins here, so that a short window shows the top of the text.
    <h2 tabindex="-1" autofocus>"How it works"</h2>
    <p>
      "A " <b>"blower"</b> " drives only the one path that its toothed " <b>"switches"</b>
      " have opened. It pulls a volley of up to twelve capsules in, or pushes one out, and no switch "
      "turns until the last of them is through."
    </p>
    <p>
      "Each blower has a territory of its own color, and copper " <b>"transfer boxes"</b>
      " hand capsules across. A capsule is painted like the territory that it's bound for."
    </p>
    <p>
      "A new tube may pass under a plain stretch of any other. Such a " <b>"crossing"</b>
      " is no join, so both tubes can run at once. Nothing can be built on one, and digging there takes "
      "the upper tube."
    </p>
    <p>
      "A controller serves its " <b>"fullest"</b> " path, unless a capsule has waited 25 seconds. "
      "That one is " <b class="overdue">"overdue"</b> ", glows red, and goes first."
    </p>
    <p>
      "New offices keep opening. Where capsules crowd around a blower, split its territory or lay a "
      "shortcut past it, and see how quick you can make the post."
    </p>
    <p>
      <b>"Undo"</b>
      " takes back your last order, and whatever the engineer has built since. It goes "
      "back one step, and is on offer for 60 seconds at Steady, or for as long as the clock is stopped. "
      "The clock and the mail aren't turned back, and new offices stay open."
    </p>
    <shortcuts.Sheet commands={commands}/>
    <button on.click={on.close()}>"Close"</button>
  </dialog.Dialog>
}
