// What the team knows about a recovery. A form shows the message that follows each `where`.

pub type Glider = Text
  where not it.is_blank() and it.char_count() <= 60, "Name the glider, in up to 60 characters."

pub type Position = Text where it.char_count() <= 120, "Keep the position to 120 characters."
pub type Remark = Text where it.char_count() <= 2_000, "Keep this to 2,000 characters."

// A remark that can't be left out.
pub type Reason = Remark where not it.is_blank(), "Write a few words for the rest of the team."

pub data Details { glider: Glider, position: Position = "", situation: Remark = "" }

pub table Fate | label: Str {
  recovered    | "Recovered"
  called_off   | "Called off"
  lost         | "Glider lost"
}

pub data Ending { fate: Fate, at: Moment, note: Remark }
