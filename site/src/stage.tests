import test_tabs { wait }
import ./geometry { Point }
import ./page_steps { click_at, copied_sweep, open_page }

with test_tabs

// Gives the time of the latest frame on a screen that draws exactly `rate` of them a second.
data EvenFrames { rate: F64, first: F64? = none }

EvenFrames is Frames {
  fn time_of(edit self, reported: F64) -> F64 {
    first = @first else reported
    @first = first
    1234.567 + ((reported - first) * @rate / 1000.0).floor() * 1000.0 / @rate
  }
}

test "ten seconds of frames that don't fall on whole milliseconds bring the hall to tick 500"
    with Frames = EvenFrames { rate: 144.0 } {
  set_time_limit(5m)
  tab = open_page(frame_rate: 144)
  wait(10s)
  tab.set_frame_rate(5)

  // The round is played out, since its link has the tick of the first knock.
  for _ in 0..3 {
    click_at(tab, Point { x: 4450 })
    wait(5s)
  }

  expect copied_sweep(tab).split('_').list()[1] == "500.4450.0"
}
