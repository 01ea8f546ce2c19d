// What a sailing is. Both the operator's list and the planner's tables are read into these types.
import time

// A service day, counted from 1970-01-01.
pub type Day = time.DayNumber

// GTFS writes a time's hours with two digits.
pub const max_minute = 100 * 60 - 1

// Minutes since the start of a service day. It goes past 24 hours for a boat after midnight.
pub type Minute = Int where 0 <= it <= max_minute

// Minutes since a sailing left its first landing. Its arrival there may be earlier.
pub type Offset = Int where -max_minute <= it <= max_minute

// What passengers may do at a landing.
pub data Boarding { picks_up: Bool, drops_off: Bool }

pub const unrestricted = Boarding { picks_up: true, drops_off: true }
pub const drop_off_only = Boarding { picks_up: false, drops_off: true }
pub const pick_up_only = Boarding { picks_up: true, drops_off: false }

pub data Call { landing: Text, arrival: Offset, departure: Offset, boarding: Boarding }

// All that there is to say about a sailing, except when it leaves.
pub data Pattern { route: Text, calls: List<Call> }

// `start` is when the boat leaves its first landing.
pub data Sailing { day: Day, start: Minute, pattern: Pattern }

Boarding is Ordered
Call is Ordered
Pattern is Ordered
Sailing is Ordered
