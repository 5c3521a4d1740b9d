// The keys that work anywhere in the game. Those that move the sky are in hands.stet.
import widgets/shortcuts { Command }
import ../game
import ./gallery
import ./help

pub type Shortcut = send | pause | skip | try_again | album | help

pub const commands: List<Command<Shortcut>> = [
  Command { id: :send, label: "Send the moon", keys: "s" },
  Command { id: :pause, label: "Pause or resume", keys: "p" },
  Command { id: :skip, label: "Skip to the end", keys: "e" },
  Command { id: :try_again, label: "Plan another launch", keys: "r" },
  Command { id: :album, label: "Open the album", keys: "a" },
  Command { id: :help, label: "Show this help", keys: "?" },
]

var listener = shortcuts.Listener()

pub fn press(event: KeyEvent) {
  shortcut = @listener.press(event, commands) else return
  match shortcut {
    :send => game.send_moon()
    :pause => game.toggle_pause()
    :skip => game.skip_to_end()
    :try_again => game.aim_again()
    :album => gallery.open_album()
    :help => help.open()
  }
}
