// Rows for the tests that build a State by hand.
import ./state { Version }

// A version of Ann's. Its `posting` is 0 unless one is given, as in data from before they were
// counted.
pub fn version_row(profile_id: Str, size: Size = 1, posting: Int = 0) -> Version {
  Version { owner: "ann", size, profile_id, posted_at: Moment.epoch(), posting }
}
