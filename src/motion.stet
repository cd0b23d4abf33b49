// How the mount moves. It moves in steps of a whole second, so nothing here is rounded in time.
import ./direction { Direction }

// Unix time, up to the end of the year 9999.
pub type Second = Int where 0 <= it <= 253_402_300_799

// Where the dish is, or has to be, at one time.
pub data Waypoint { time: Second, direction: Direction }
