// The keyboard's shortcuts.
import widgets/shortcuts { Command }
import ./dragging
import ./errand
import ./game { Pace }
import ./outlook

pub type Action = pause | pace(Pace) | currents | star_map | journal | guide | take_back | cancel

pub const all: List<Command<Action>> = [
  Command { id: :pause, label: "Pause, or go on", keys: "p" },
  Command { id: :pace(:slow), label: "Usual pace", keys: "1" },
  Command { id: :pace(:quick), label: "Four times as fast", keys: "2" },
  Command { id: :pace(:racing), label: "Sixteen times as fast", keys: "3" },
  Command { id: :currents, label: "Show or hide the currents", keys: "c" },
  Command { id: :star_map, label: "Look at the star map, or the cave", keys: "m" },
  Command { id: :journal, label: "Open the journal", keys: "j" },
  Command { id: :guide, label: "Open this guide", keys: "?" },
  Command { id: :take_back, label: "Take back your last pick", keys: "backspace" },
  Command {
    id: :cancel,
    label: "Drop your drawing or move, or put back a dragged stone",
    keys: "escape",
  },
]

var listener = shortcuts.Listener()

pub fn press(event: KeyEvent) {
  action = @listener.press(event, all) else return
  match action {
    :pause => game.toggle_pause()
    :pace(pace) => game.set_pace(pace)
    :currents => outlook.toggle_currents()
    :star_map => outlook.look_at(if outlook.sight == :cave { :star_map } else { :cave })
    :journal => outlook.read(:journal)
    :guide => outlook.read(:guide)
    :take_back => errand.take_back()
    :cancel if dragging.is_under_way => dragging.put_back()
    :cancel => errand.drop()
  }
}
