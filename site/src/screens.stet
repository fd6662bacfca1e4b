// Which tab this window is showing.
import json { Json }
import storage

pub table Screen | title: Str {
  board          | "Board"
  wall           | "Waiting room"
  shop           | "Shop"
}

pub Screen is Json

// Each window remembers its own, so that the one on the wall stays there after a reload.
live chosen = storage.slot("screen", Screen.board, area: :tab)
pub live current: Screen = @chosen.value

pub fn go_to(screen: Screen) { @chosen.set(screen) }
