// The colors that say how much attention something needs.
import ../../share/answers { Answer }

pub table of_answer(answer: Answer) -> Literal {
  :not_called  => "quiet"
  :not_reached => "primary"
  :maybe       => "warning"
  :yes         => "success"
  :refused     => "danger"
}

pub fn of_time_left(left: Duration) -> Literal {
  if left < 1h { "danger" } else if left < 4h { "warning" } else { "muted" }
}

expect of_time_left(59m) == "danger"
expect of_time_left(1h) == "warning"
expect of_time_left(4h) == "muted"
