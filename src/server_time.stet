// Cutoffs are judged by the server's clock, so pages count down by it too.
import server/backend { Now, User }

export query read(_user: User, now: Now) -> Moment { now }
