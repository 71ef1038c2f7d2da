// The people and the recovery that scenes start from.
import time
import server/scenarios { TestClient }
import ../share/recovery { Details }
import ./people { invited }
import ./recoveries { Opening }

// A time in UTC in the month that scenes are in, such as "02 21:00". They start at "01 09:00".
pub fn march(day_and_time: Str) -> Moment {
  time.parse("2027-03-{day_and_time}:00Z") else panic("that isn't a day and a time")
}

pub fn lead() -> TestClient { invited("Lena", :lead).0 }
pub fn pilot() -> TestClient { invited("Piet", :pilot).0 }
pub fn observer() -> TestClient { invited("Olga", :observer).0 }

// Opens a recovery, which has 36 hours to go unless it says otherwise, and returns its id.
pub fn open_selkie(by: TestClient, deadline: Moment = march("02 21:00")) -> Text {
  by.send(Server.recoveries.open(Opening { details: Details { glider: "Selkie" }, deadline }))
}
