// Where in the season the person is looking.
import ../drawing/viewport { Viewport }
import ./farm

pub var viewport = Viewport.whole(farm.season.hours.size)

// The hours of one season mean nothing in another.
pub fn start_over() { @viewport = Viewport.whole(farm.season.hours.size) }
