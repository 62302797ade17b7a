import ./geometry { Point }
import ./hall { Hall }
import ./samples { perfect_knock, played }

expect frame_between(1000.0, 61_000.0) == 250ms and frame_between(1000.0, 999.9) == 0s

// A page test can't show this, since its frames fall on whole milliseconds.
test "a minute is 3,000 ticks at each frame rate from 4 to 360" {
  for rate in 4..=360 {
    var pace = Pace(), round = Round([]), last_frame = 1234.5
    for count in 1..=60 * rate {
      now = 1234.5 + F64(count) * 1000.0 / F64(rate)
      pace.run(edit round, frame_between(last_frame, now))
      last_frame = now
    }

    expect round.now == 3000 and pace.part_of_tick() == 0.0
  }
}

type Step = frame(micros: u16) | pause | hurry | knock

test "the hall's time is the sum of its frames, each at the speed of its moment" (
  steps: List<Step>,
) {
  var pace = Pace(), round = Round([]), micros = 0, speed = 1, speed_after_pause = 1
  for step in steps {
    match step {
      :frame(length) => {
        pace.run(edit round, Int(length) * 1us)
        micros += Int(length) * speed
      }
      :pause => {
        pace.toggle_pause()
        if speed > 0 { speed_after_pause = speed }
        speed = if speed > 0 { 0 } else { speed_after_pause }
      }
      :hurry => {
        pace.toggle_hurry()
        speed = if speed == 4 { 1 } else { 4 }
      }
      :knock => {
        pace.resume()
        speed = 1
      }
    }

    expect round.now == micros / 20_000 and pace.part_of_tick() == F64(micros % 20_000) / 20_000.0
    expect pace.is_paused == (speed == 0) and pace.is_hurried() == (speed == 4)
  }
}

test "a hall's chain is the same through uneven frames, pauses and hurries" {
  hall = each(Hall.all)
  (tick, x, y) = perfect_knock(hall)
  var pace = Pace(), round = Round(hall.scraps()), count = 0
  expect round.skip_to(i32(tick)) and round.knock(Point { x, y })
  while not round.is_quiet() {
    pace.run(edit round, [6944us, 16_667us, 0us, 250ms, 33_333us][count % 5])
    if count % 7 == 0 { pace.toggle_pause() }
    if count % 11 == 0 { pace.toggle_hurry() }
    count += 1
  }

  expect round.bursts == played(hall, [perfect_knock(hall)]).bursts
}
