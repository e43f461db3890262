// Where in the season the person is looking.
import ../drawing/viewport { Viewport }
import ./farm

pub var viewport = Viewport.whole(farm.season.hours.size)

// The hours of one season mean nothing in another.
pub fn start_over() { @viewport = Viewport.whole(farm.season.hours.size) }

pub fn look(view: Viewport) { @viewport = view }

// A scale of 0 shows the whole season.
pub fn zoom(scale: F64) { @viewport = @viewport.zoomed(scale, 0.5, 0.5) }
