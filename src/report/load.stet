// The sections on how busy the run was.
import ../activity { Period, Stretch }
import ../timing { Span, Unit, format_length, format_time }
import ./layout { grid, listing }

const longest_bar = 40

pub fn chart(stretches: [Stretch], extent: Span, rows: Int, unit: Unit) -> Text {
  width = max(activity.period_width(extent.length(), rows), unit.ms)
  periods = activity.periods(stretches, extent, width)
  highest = periods.map(period => period.peak).max() else return "Tasks active: no time passed\n"
  "Tasks active, in rows of {format_length(width, unit)}\n"
    + grid(
      [
        ("from", :left),
        ("mean", :right),
        ("peak", :right),
        ("unsure", :right),
        ("# mean, - peak", :left),
      ],
      periods.map(period => [
        format_time(period.span.from, unit),
        period.mean.to_fixed(1),
        "{period.peak}",
        "{period.unsure}",
        bar(period, highest),
      ]),
    )
}

// Bars are rounded up, so that a lone straggler doesn't look like an idle stretch.
fn bar(period: Period, highest: Size) -> Text {
  if highest == 0 { return "" }
  to_peak = (period.peak * longest_bar).ceil_div(highest)
  to_mean = (period.mean * F64(longest_bar) / F64(highest)).ceil().to_int_clamped(0, to_peak)
  "#".repeat(to_mean).pad_end(to_peak, '-')
}

pub fn idle_stretches(stretches: [Stretch], top: Int, unit: Unit) -> Text {
  idle = activity.idle(stretches)
  listed = listing(
    "Idle stretches",
    [("from", :left), ("length", :right), ("unsure tasks", :right)],
    idle,
    top,
    each => [
      format_time(each.span.from, unit),
      format_length(each.span.length(), unit),
      "{each.unsure}",
    ],
  )
  if idle.size < 2 { return listed }
  "{listed}  {format_length(idle.sum(each => each.span.length()), unit)} in all\n"
}
