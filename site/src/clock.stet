// The time by the server's clock. A device's own may be wrong, and would show time that isn't
// there.
import ../../src/server_time

var device_time = Clock.now()
var server_ahead = 0s

pub live now = @device_time + @server_ahead

task tick {
  loop {
    await sleep(1s)
    @device_time = Clock.now()
  }
}

pub fn follow_server() {
  loop {
    // While the server can't be reached, the last difference that was measured still serves.
    await measure() catch _ {}
    await sleep(1m)
  }
}

// The reply's delay is counted against the time left, and a slow reply is of no use.
fn measure() {
  asked_at = Clock.now()
  server_time = await Server.server_time.read()
  @device_time = Clock.now()
  if @device_time - asked_at < 5s { @server_ahead = server_time - asked_at }
}
