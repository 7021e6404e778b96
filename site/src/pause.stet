// Whether the full count is open. While it is, the day stands still and nothing swaps.

// How the count came to be open.
pub type Opening = on_request | by_itself

pub var opening: Opening? = none

pub fn is_on() -> Bool { @opening is not none }
pub fn open_count(how: Opening) { @opening = how }
pub fn carry_on() { @opening = none }
