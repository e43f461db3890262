// The stripes that mark what is unknown. A style fills a shape with them by their id.
import ../state/focus

pub view Stripes(...pattern) {
  <defs>
    <pattern width="7" height="7" patternUnits="userSpaceOnUse" ...>
      <path class="stripe" d="M0 7L7 0M-1 1L1 -1M6 8L8 6"/>
    </pattern>
  </defs>
}

// Stripes that keep their size at any zoom, in a chart where a pixel is `down` units high.
pub view Hatch(id: HtmlName, down: F64) {
  // They only lean a little more or less in a chart that isn't this wide.
  live across = focus.viewport.width / 700.0

  <Stripes id={id} patternTransform="scale({@across} {down})"/>
}
