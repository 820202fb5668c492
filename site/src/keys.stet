// The keyboard's shortcuts.
import widgets/shortcuts { Command }
import ./hand
import ./session
import ./tools { Tool }

pub type Action = pick_up(Tool) | undo | pause_or_play | follow_new | let_go

pub live commands: List<Command<Action>> = Tool.all.map(tool => Command {
  id: Action.pick_up(tool),
  label: tool.label,
  keys: "{Int(tool) + 1}",
})
  + [
    Command { id: Action.undo, label: "Undo the latest stroke", keys: "mod+z" },
    Command { id: Action.pause_or_play, label: "Pause or play", keys: "p" },
    Command { id: Action.follow_new, label: "Follow a new coconut", keys: "n" },
    Command { id: Action.let_go, label: "Let it go", keys: "escape" },
  ]

var listener = shortcuts.Listener()

pub fn press(event: KeyEvent) {
  command = @listener.press(event, @commands) else return
  match command {
    :pick_up(tool) => hand.choose(tool)
    :undo => hand.undo()
    :pause_or_play => session.set_pace(if session.pace == :paused { :normal } else { :paused })
    :follow_new => session.follow_new_coconut()
    :let_go => session.follow(none)
  }
}
