// The keyboard shortcuts, which work while the film is on.
import widgets/shortcuts { Command, Listener }
import ./cinema
import ./presses

// A gesture is named by its button's place in the list.
pub type Shortcut = gesture(slot: Int) | next_shot | pause

pub const commands: List<Command<Shortcut>> = [
  Command { id: :gesture(0), label: "Steal a glance", keys: "1" },
  Command { id: :gesture(1), label: "Reach for popcorn", keys: "2" },
  Command { id: :gesture(2), label: "Lean closer", keys: "3" },
  Command { id: :gesture(3), label: "Use the armrest, or stay there", keys: "4" },
  Command { id: :gesture(4), label: "Turn your palm up", keys: "5" },
  Command { id: :gesture(5), label: "Sit back", keys: "6" },
  Command { id: :next_shot, label: "Next shot", keys: "right" },
  Command { id: :pause, label: "Pause", keys: "p" },
]

var listener = Listener()

pub fn press(key: KeyEvent) {
  if cinema.phase != :film or cinema.shows_help { return }
  began = presses.begun_by(key) else return
  match (@listener.press(key, commands) else return) {
    :gesture(slot) => presses.make(cinema.as_shot_began.offered()[slot], began)
    :next_shot => presses.move_on(began)
    :pause => cinema.set_paused(not cinema.is_paused)
  }
}
