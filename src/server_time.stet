// Deadlines go by the server's clock, which a page can't assume that its device agrees with.
import server/backend { Now, User }

export query now(_user: User, now: Now) -> Moment { now }
