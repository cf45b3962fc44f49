// Things that the tests of the cabin, its walls and its drink share.

// The page always limits a sip. A test passes this to see all that one would draw.
pub const no_limit = Int.max_value()
