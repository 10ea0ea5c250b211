pub table Screen | title: Str {
  queue          | "Queue"
  returned       | "Returned"
}

pub var current = Screen.queue

pub fn go_to(screen: Screen) { @current = screen }
