// A day's tests are in a file for each rule, such as lines.tests and calls.tests. This one only
// lets them reach the private parts of a Day that they need.

// The same day, but with these shoppers in its stream.
pub fn with_stream(played: Day, stream: Frozen<List<Shopper>>) -> Day { Day { ..played, stream } }

pub fn sights_of(played: Day, viewer: Visit) -> List<Sight> { played.sights(viewer.place) }

pub fn longest_call_of(played: Day) -> (Kiosk, Int)? { played.longest_call() }
