// Where in the season the person is looking.
import ../drawing/viewport { Viewport }
import ./farm

pub var viewport = Viewport.whole(farm.season.hours.size)
