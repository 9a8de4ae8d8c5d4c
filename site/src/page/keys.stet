// The keyboard's shortcuts.
import widgets/shortcuts { Command }
import ./follower
import ./notebook
import ./passenger
import ./ride { Pace }

const glance = 0.15

pub type Order =
  | look(right: F64, up: F64)
  | magnify(F64)
  | sit_back
  | change_sides
  | note
  | follow
  | diary
  | pause
  | pace(Pace)

pub const commands: List<Command<Order>> = [
  Command { id: :look(-glance, 0.0), label: "Look left", keys: "left" },
  Command { id: :look(glance, 0.0), label: "Look right", keys: "right" },
  Command { id: :look(0.0, glance / 2.0), label: "Look up", keys: "up" },
  Command { id: :look(0.0, -glance / 2.0), label: "Look down", keys: "down" },
  Command { id: :magnify(1.4), label: "Look closer", keys: "plus" },
  Command { id: :magnify(0.7), label: "Look wider", keys: "-" },
  Command { id: :sit_back, label: "Sit back", keys: "0" },
  Command { id: :change_sides, label: "Change sides", keys: "s" },
  Command { id: :note, label: "Note the nearest new landmark", keys: "n" },
  Command { id: :follow, label: "Follow the nearest noted landmark, or stop", keys: "f" },
  Command { id: :diary, label: "Open or close the diary", keys: "d" },
  Command { id: :pause, label: "Pause or go on", keys: "p" },
  Command { id: :pace(:steady), label: Pace.steady.label, keys: "1" },
  Command { id: :pace(:brisk), label: Pace.brisk.label, keys: "2" },
  Command { id: :pace(:flying), label: Pace.flying.label, keys: "3" },
]

var listener = shortcuts.Listener()

pub fn press(event: KeyEvent) {
  // Many keyboards need Shift for +, which the listener would take for another shortcut.
  typed = KeyEvent { ..event, shift: event.shift and event.key != "+" }
  order = @listener.press(typed, commands) else return
  match order {
    :look(right, up) => passenger.look(right, up)
    :magnify(factor) => passenger.magnify(factor)
    :sit_back => passenger.sit_back()
    :change_sides => passenger.change_sides()
    :note => notebook.note_nearest()
    :follow => follower.toggle()
    :diary => notebook.toggle()
    :pause => ride.toggle_pause()
    :pace(pace) => ride.set_pace(pace)
  }
}
