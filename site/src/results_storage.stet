// Where the browser keeps the best results, and how they outlast damage and a forced quit.
import storage
import widgets/toasts
import ./hall { Hall }
import ./progress { Progress, read_if_intact, read_intact_parts }
import ./round { Round }

pub const results_key = "progress"

// `on.recover` runs once results have come back from the spare copy, and is given the hall that
// `opening_hall` was without them.
pub helper stored_results(on.recover: Hall) {
  // The results, if their text is intact. All saves go through this slot, since it keeps the old
  // text aside just when it couldn't read it.
  live intact = storage.slot(results_key, Progress(), from_text: read_if_intact)

  // The same text as it stands, for when it's damaged. Reading its parts plays every kept round, so
  // that waits until it's needed.
  live text = storage.slot(results_key, Text(""), from_text: as_written)

  // A browser that's killed can undo a minute of saves, so the results have a copy in an area that
  // outlasts that. What was undone there comes back a moment after the page opens.
  live spare = storage.slot(
    results_key,
    Progress(),
    area: :unsent,
    shows_notice: false,
    on.outside_change: recover(),
  )

  pub live progress = @intact.found else what_is_left_of(@text.value)
  pub live opening_hall = @progress.next_hall() else Hall.charms

  task report_damage {
    if @intact.is_unreadable {
      toasts.show("Some saved results couldn’t be read.", kind: :warning)
    }
  }

  pub fn record(hall: Hall, round: Round) {
    change(it => it.record(hall, round))
    @spare.set(@progress)
  }

  // Another tab's save also changes the spare, but then there's nothing to recover.
  fn recover() {
    @intact.read_again()
    @text.read_again()
    if @spare.value == @progress { return }
    (recovered, opened_in) = (@spare.value, @opening_hall)
    change(it => it.take_in(recovered))
    on.recover(opened_in)
  }

  // Changes the newest saved results, or what's left of them if they're damaged.
  fn change(make_change: pure fn(edit Progress)) {
    @text.read_again()
    newest = @text.value
    @intact.change(it => {
      // In place of damaged text, the slot gives its default.
      if it == Progress() { it = what_is_left_of(newest) }
      make_change(edit it)
    })
  }
}

fn as_written(text: Str) -> Text? { text }

fn what_is_left_of(text: Str) -> Progress { read_intact_parts(text) else Progress() }
