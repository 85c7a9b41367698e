import ./calendar { Calendar, nine_to_five }
import ./minutes { Day, Minute, Zone }

// The week of March 1, 2027, which is when a page test begins.
pub const monday = 20_878
pub const tuesday = monday + 1
pub const wednesday = monday + 2
pub const friday = monday + 4
pub const sunday = monday + 6

pub fn utc(day: Day, hours: Int, minutes: Int = 0) -> Minute { day * 1440 + hours * 60 + minutes }

pub fn office() -> Calendar { Calendar { hours: nine_to_five(), zone: Zone {} } }
