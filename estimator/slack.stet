// A collection is shrunk when it falls to one part in this many of its peak. That's seldom enough
// to add only a constant time to each removal.
const max_slack = 8

// Whether it's time to free a collection's spare room.
pub fn has_slack(size: Size, peak: Size) -> Bool { size <= peak / max_slack }
