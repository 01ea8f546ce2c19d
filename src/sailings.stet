// What a sailing is. Both the operator's list and the planner's tables are read into these types.
import time

// A service day, counted from 1970-01-01.
pub type Day = time.DayNumber

// GTFS writes a time's hours with two digits.
pub const max_minute = 100 * 60 - 1

// Minutes since the start of a service day. It goes past 24 hours for a boat after midnight.
pub type Minute = Int where 0 <= it <= max_minute
