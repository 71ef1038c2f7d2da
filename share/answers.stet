// What comes of a phone call, and where that leaves the skipper.

pub table Outcome | label: Str {
  no_answer       | "No answer"
  left_message    | "Left a message"
  maybe           | "Maybe"
  yes             | "Yes"
  refused         | "Refused"
}

pub fn Outcome.is_answer(self) -> Bool { self is :maybe | :yes | :refused }

pub table Answer | label: Str {
  not_called     | "Not called"
  not_reached    | "Not reached"
  maybe          | "Maybe"
  yes            | "Said yes"
  refused        | "Refused"
}

// A skipper's answer is the last thing that they said, so a call that nobody picks up leaves it.
pub table Answer.after(self, outcome: Outcome) -> Answer {
  _           | :maybe   => :maybe
  _           | :yes     => :yes
  _           | :refused => :refused
  :not_called | _        => :not_reached
  else                   => self
}

// Only a skipper's own words can bring them back into play, or take away their yes or maybe.
claim every answer: Answer {
  answer is :not_called
    or (answer.after(:no_answer) == answer and answer.after(:left_message) == answer)
}
