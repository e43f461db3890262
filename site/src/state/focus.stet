// Where in the season the person is looking, and which hours they have selected.
import ../drawing/viewport { Viewport }
import ../rules/tally { Span }
import ./farm

pub var viewport = Viewport.whole(farm.season.hours.size)
pub var selection: Span? = none

var pinned: Size? = none
var hovered: Size? = none

// The hours that are counted.
pub live counted = @selection else farm.season.whole()

// The hour that the cursor rests on. Until one is chosen, it's the worst of the longest squeeze.
pub live resting_hour: Size =
  @pinned else farm.outcome.tightest(farm.ranked.first() else farm.season.whole())

pub live hour: Size = @hovered else @resting_hour

// The hours of one season mean nothing in another.
pub fn start_over() {
  @viewport = Viewport.whole(farm.season.hours.size)
  (@selection, @pinned, @hovered) = (none, none, none)
}

pub fn look(view: Viewport) { @viewport = view }

// A scale of 0 shows the whole season.
pub fn zoom(scale: F64) { @viewport = @viewport.zoomed(scale, 0.5, 0.5) }

pub fn hover(over: Size?) { @hovered = over }

pub fn select(span: Span?) { @selection = span }

pub fn pin(chosen: Size) { (@pinned, @hovered) = (chosen, none) }

// Moves the resting hour, and the view if that would leave it.
pub fn advance(hours: Int) {
  @pinned = (@resting_hour + hours).clamp(0, farm.season.hours.size - 1)
  @viewport = @viewport.reaching(@resting_hour)
}

// Moves the cursor on from wherever it's showing, even if the pointer put it there.
pub fn step(hours: Int) {
  pin(@hour)
  advance(hours)
}

// Moves the cursor, and the end of the selection that it's on. Elsewhere it starts a new one.
pub fn extend(hours: Int) {
  anchor = match @selection {
    some(span) if span.to - 1 == @hour => span.from
    some(span) if span.from == @hour => span.to - 1
    else => @hour
  }

  step(hours)
  @selection = Span.through(anchor, @hour)
}
