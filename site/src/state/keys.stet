// These are the keyboard's shortcuts.
import widgets/shortcuts { Command, Listener }
import ../rules/units { ticks_per_day }
import ./gestures
import ./studio
import ./transport

pub type Action = toggle | rewind | travel(days: Int) | next_home | undo | redo | cancel

pub const commands: List<Command<Action>> = [
  Command { id: Action.toggle, label: "Play or pause", keys: "p" },
  Command { id: Action.rewind, label: "Go back to the start", keys: "0" },
  Command { id: Action.travel(-10), label: "Go back ten days", keys: "j" },
  Command { id: Action.travel(10), label: "Go on ten days", keys: "l" },
  Command { id: Action.travel(-1), label: "Go back a day", keys: "shift+j" },
  Command { id: Action.travel(1), label: "Go on a day", keys: "shift+l" },
  Command { id: Action.next_home, label: "Move home to the next planet", keys: "h" },
  Command { id: Action.undo, label: "Undo", keys: "mod+z" },
  Command { id: Action.redo, label: "Redo", keys: "mod+shift+z" },
  Command { id: Action.cancel, label: "Give up a drag in the sky", keys: "escape" },
]

var listener = Listener()

pub fn press(event: KeyEvent) {
  // The space bar plays too, unless it's meant for a control.
  is_space = event.key == " " and event.target_is_self
  if is_space { event.prevent_default() }
  chosen = if is_space { Action.toggle } else { @listener.press(event, commands) else return }
  if not (chosen == :toggle and event.repeat) { run(chosen) }
}

fn run(chosen: Action) {
  match chosen {
    :toggle => transport.toggle()
    :rewind => transport.rewind()
    :travel(days) => transport.seek(transport.now + days * ticks_per_day)
    :next_home => move_home_outward()
    :undo => studio.step_back()
    :redo => studio.step_forward()
    :cancel => {}
  }

  // A drag can't go on once the piece has changed under it.
  if chosen != :toggle { gestures.cancel() }
}

fn move_home_outward() {
  next = studio.planets.first_where(planet => planet.orbit.radius > studio.home.orbit.radius)
    else studio.planets[0]
  studio.change(it => it.system.move_home(next.hue))
}
