// The factory's days.
import time { Date }

// A Date can be in the year 0, which Postgres doesn't have, and a plan looks back from its day.
pub type Workday = Date where it.year >= 1900
