pub table Screen | title: Str {
  queue          | "Queue"
  sets           | "Lesson sets"
  words          | "Words wanted"
  returned       | "Returned"
  lists          | "Word lists"
}

pub var current = Screen.queue

pub fn go_to(screen: Screen) { @current = screen }
