// A hold on the returns that match a pattern.
import ./returns { Feature }
import ./tallies { Counts, Pattern, matches }

// Why a hold was started. `reason` is the one that the agency gave most often.
pub data Grounds { pattern: Pattern, counts: Counts, reason: Text }

pub data Hold { grounds: Grounds, started_at: Moment }

pub fn Hold.stops(self, features: [Feature]) -> Bool { matches(@grounds.pattern, features) }
