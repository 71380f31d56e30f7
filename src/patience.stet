// How long a subscriber waits for an answer before it asks again.

pub const first = 3s

// The wait doubles with each request.
pub fn next(wait: Duration) -> Duration { min(wait * 2, 1m) }
