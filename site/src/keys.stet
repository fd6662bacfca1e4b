// The keyboard's shortcuts.
import widgets/shortcuts { Command }
import ./desk
import ./prompts

pub type Shortcut = walk_in | book | plan_break | undo | redo | help

pub const commands: List<Command<Shortcut>> = [
  Command { id: :walk_in, label: "Add a walk-in", keys: "n" },
  Command { id: :book, label: "Book an appointment", keys: "a" },
  Command { id: :plan_break, label: "Plan a break", keys: "b" },
  Command { id: :undo, label: "Undo", keys: "mod+z" },
  Command { id: :redo, label: "Redo", keys: "mod+shift+z" },
  Command { id: :help, label: "Show the help", keys: "?" },
]

pub fn run(shortcut: Shortcut) {
  match shortcut {
    :walk_in => prompts.add_card()
    :book => prompts.book()
    :plan_break => prompts.plan_break()
    :undo => desk.undo_last()
    :redo => desk.redo_last()
    :help => prompts.show(:help)
  }
}
