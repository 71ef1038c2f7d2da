// The bars on the call sheet. They all run from now to the deadline, so they can be compared.
import ../../share/cutoffs { Needs }
import ./clock
import ./times

// How far along the bar a moment is, from 0 to 100.
fn percent(at: Moment, now: Moment, deadline: Moment) -> F64 {
  if deadline <= now { return 100.0 }
  (100.0 * (at - now).float_seconds() / (deadline - now).float_seconds()).clamp(0.0, 100.0)
}

// `starts` is when the skipper's notice begins, which is at their cutoff unless they're confirmed.
// The row says all of this in words too.
pub view Bar(needs: Needs, starts: Moment, deadline: Moment) {
  live casts_off = needs.departure(starts)

  <div class="bar" aria-hidden="true">
    <Part kind="asking" from={clock.now} to={starts} deadline={deadline}/>
    <Part kind="notice" from={starts} to={@casts_off} deadline={deadline}/>
    <Part kind="travel" from={@casts_off} to={needs.arrival(starts)} deadline={deadline}/>
  </div>
}

view Part(kind: Literal, from: Moment, to: Moment, deadline: Moment) {
  live width = percent(to, clock.now, deadline) - percent(from, clock.now, deadline)

  <span class={kind} style.width="{@width}%"></span>
}

pub view Axis(deadline: Moment) {
  <div class="scale" aria-hidden="true">
    <p class="legend">
      <span><i class="asking"></i>"Time to get a yes"</span>
      <span><i class="notice"></i>"Notice"</span>
      <span><i class="travel"></i>"Travel"</span>
    </p>
    <div class="axis">
      <b>"Now"</b>
      for i, at in ticks(clock.now, deadline) key i {
        <span class="tick" style.left="{percent(at, clock.now, deadline)}%">
          {times.tick_label(at)}
        </span>
      }
      <b>"Deadline"</b>
    </div>
  </div>
}

const steps = [15m, 30m, 1h, 2h, 3h, 6h, 12h, 24h, 48h, 96h, 168h, 336h, 720h]

// A few round times, which keep clear of the labels at the ends.
fn ticks(now: Moment, deadline: Moment) -> List<Moment> {
  step = steps.first_where(it => it * 7 >= deadline - now) else 2_160h
  all = List.filled_by(8, i => times.round_up(now + step * i, step))
  all.filter(at => 12.0 < percent(at, now, deadline) < 84.0)
}
