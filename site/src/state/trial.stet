// The same season in a deeper net. The net as it was built is never changed by a trial.
import ../rules/net { Extra, Pen, extra_step, most_extra }
import ../rules/outcome { Outcome }
import ../rules/trials { Trials }
import ./farm

pub var extra: Extra = 0

pub live is_on = @extra > 0
pub live shape = farm.shape.deepened(@extra)
pub live pen = Pen(@shape)
pub live outcome = Outcome(farm.columns, @pen, farm.stocks)
pub live all_nets = Trials(farm.shape)

// Takes the nearest step to this many layers.
pub fn deepen_by(layers: F64) {
  steps = (layers / F64(extra_step)).round().to_int_clamped(0, most_extra / extra_step)
  @extra = steps * extra_step
}
