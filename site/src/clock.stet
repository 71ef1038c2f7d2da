// The time by the server's clock. A device's own may be wrong, and would show time that isn't
// there.
import ../../src/server_time

var device_time = Clock.now()
var server_ahead = 0s

pub live now = @device_time + @server_ahead

// Deadlines are in minutes, and hours in hundredths, so every cutoff falls on a multiple of this.
// Waking just after each one keeps the page exact, without redrawing it every second.
const step = 12s

task tick {
  restart on @server_ahead

  loop {
    await sleep(@now.round_down(step) + step + 1ms - @now)
    @device_time = Clock.now()
  }
}

pub fn follow_server() {
  loop {
    // While the server can't be reached, the last difference that was measured still serves.
    await measure() catch _ {}
    await sleep(1m)
  }
}

// The server read its clock between the asking and the reply. A quick reply's delay is counted
// against the time left. A slow one says less, so it only corrects what it shows to be wrong.
fn measure() {
  asked_at = Clock.now()
  server_time = await Server.server_time.read()
  @device_time = Clock.now()
  (least, most) = (server_time - @device_time, server_time - asked_at)
  @server_ahead = if most - least < 5s { most } else { max(least, min(@server_ahead, most)) }
}
