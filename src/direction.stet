// Where the mount points. Angles are in hundredths of a degree.

pub const full_turn = 36_000
pub const half_turn = 18_000

pub type Azimuth = Int where 0 <= it < full_turn

// Beyond the zenith, the dish is tilted over the top and looks at the sky behind it.
pub type Elevation = Int where 0 <= it <= half_turn

pub data Direction { azimuth: Azimuth, elevation: Elevation }
