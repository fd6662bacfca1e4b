// Which tab this window is showing.
pub table Screen | title: Str {
  board          | "Board"
  shop           | "Shop"
}

pub var current = Screen.board

pub fn go_to(screen: Screen) { @current = screen }
