// The part of the season that is in view.
import ../rules/tally { Span }

const fewest_hours = 24.0

// `from` and `width` are in hours, out of a season of `total`.
pub type Viewport { pub readonly from: F64, pub readonly width: F64, total: Size } where total >= 1

pub fn Viewport.whole(total: Size) -> Viewport { Viewport { from: 0.0, width: F64(total), total } }

// The nearest view to this one that stays inside the season.
pub fn Viewport.moved_to(self, from: F64, width: F64) -> Viewport {
  fitted = @fit(width)
  Viewport { ..self, from: from.clamp(0.0, F64(@total) - fitted), width: fitted }
}

fn Viewport.fit(self, width: F64) -> F64 { min(max(width, fewest_hours), F64(@total)) }

pub fn Viewport.to(self) -> F64 { @from + @width }

pub fn Viewport.can_zoom_in(self) -> Bool { @width > fewest_hours }

pub fn Viewport.can_zoom_out(self) -> Bool { @width < F64(@total) }

// Magnifies by `scale`, and brings what was at `before` to `after`. Those are shares of the width.
pub fn Viewport.zoomed(self, scale: F64, before: F64, after: F64) -> Viewport {
  width = if scale > 0.0 { @fit(@width / scale) } else { F64(@total) }
  @moved_to(@from + before * @width - after * width, width)
}

pub fn Viewport.centred_on(self, hour: F64) -> Viewport { @moved_to(hour - @width / 2.0, @width) }

// Shows a span, with some of what came before and after it.
pub fn Viewport.framing(self, span: Span) -> Viewport {
  @moved_to(0.0, F64(span.hours()) * 1.5 + 36.0).centred_on(F64(span.from + span.to) / 2.0)
}

// Moves no further than it takes to show the whole of an hour.
pub fn Viewport.reaching(self, hour: Size) -> Viewport {
  @moved_to(@from.clamp(F64(hour + 1) - @width, F64(hour)), @width)
}

// The hour at a share of the way across. Beyond an edge, it's the hour at that edge.
pub fn Viewport.hour_at(self, share: F64) -> Size {
  last = min(@to().ceil(), F64(@total)) - 1.0
  min(@from + max(share, 0.0) * @width, last).floor().to_int_clamped(0, @total - 1)
}

pub fn Viewport.percent_at(self, hour: F64) -> F64 { 100.0 * (hour - @from) / @width }
