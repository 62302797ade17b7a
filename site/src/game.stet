// The round that's being played, and its clock. This decides when a result is saved and when the
// round is remembered, and the two storage files do the keeping.
import router
import widgets/toasts
import ./geometry { Point }
import ./hall { Hall }
import ./pace { Pace }
import ./results_storage { stored_results }
import ./review
import ./round { Round, Undone }
import ./sound
import ./unfinished { Unfinished }
import ./unfinished_storage

// The last sparks are given this many ticks to fade before the review opens.
const closing_ticks = 40

// How far Earlier and Later move the hall.
const winding_ticks = 5

// A hall that's running is remembered this often.
const remembering_ticks = 50

live results = stored_results(on.recover: leave_cleared_hall(value))
pub live progress = @results.progress

pub var hall = @results.opening_hall
pub var round = Round(@hall.scraps())

// Where the broom is held. It's always on the floor.
pub var aim = Point {}

// A round from a link is shared, and it's borrowed once it has been retried.
pub type Origin = own | shared | borrowed

pub var origin = Origin.own

// The knock that was undone last, until the next knock or a fresh start.
pub var last_try: Undone? = none

var pace = Pace()
pub live is_paused = @pace.is_paused
pub live is_hurried = @pace.is_hurried()

// Every change of round comes through here, so nothing of the last one is left over. The broom
// alone stays where it was, since it follows the player's hand.
fn set_round(new_hall: Hall, take new_round: Round, whose: Origin, undone: Undone? = none) {
  @hall = new_hall
  @round = new_round
  @origin = whose
  @last_try = undone
  @pace = Pace()
}

pub fn start(chosen: Hall) { take_up(chosen, Round(chosen.scraps())) }

// Opens the round that earned a hall's best result, as the player's own review.
pub fn look_back(swept: Hall) {
  best = @progress.best_round(swept) else return
  take_up(swept, best)
  review.open(@round)
}

// A round of the player's own takes the place of the one that's remembered.
fn take_up(chosen: Hall, take own: Round) {
  set_round(chosen, own, :own)
  unfinished_storage.forget()
  leave_review()
}

// Opens someone else's finished round at its replay. It earns no stars, and leaves alone the round
// that's remembered.
pub fn watch(swept: Hall, take finished: Round) {
  set_round(swept, finished, :shared)
  review.open(@round)
  review.show(:replay)
}

// Goes back from a review to just before a knock, counting from 1.
pub fn retry(knock: Int) {
  for _ in knock..=@round.knocks_used() { take_back() }
  if @origin == :shared { @origin = :borrowed }
  leave_review()
}

fn leave_review() {
  review.close()
  Window.focus("hall")

  // A link that couldn't be copied is left in the address, and a reload would go back to its round.
  if router.query("sweep") is not none { router.replace("?") }
}

// Either of these may let a chain go on after a reload, before any knock has woken the sound.
pub fn toggle_pause() {
  sound.wake()
  @pace.toggle_pause()
  remember()
}

pub fn toggle_hurry() {
  sound.wake()
  @pace.toggle_hurry()
}

pub fn time() -> F64 { F64(@round.now) + @pace.part_of_tick() }

pub fn aim_at(place: Point) {
  if place.is_on_floor() { @aim = place }
}

// A knock brings back the ordinary pace, so that its chain can be watched.
pub fn knock(place: Point) {
  aim_at(place)
  if not @round.knock(place) { return }
  sound.wake()
  sound.play(@round.bursts[@round.bursts.size - 1..])
  @pace.resume()
  @last_try = none
  remember()
}

pub fn take_back() {
  undone = @round.take_back() else return
  @aim = undone.place
  @last_try = undone
  @pace.halt()
  remember()
}

pub live can_wind_later = @round.can_knock()
pub live can_wind_earlier = @round.can_knock() and @round.now > @round.faded_at()

pub fn wind_earlier() { wind(-winding_ticks) }

pub fn wind_later() { wind(winding_ticks) }

fn wind(ticks: Int) {
  if not @round.wind(ticks) { return }
  @pace.halt()
  remember()
}

pub fn pass(frame: Duration) {
  if @is_paused { return }
  (was_decided, heard, before) = (is_decided(), @round.bursts.size, @round.now)
  @pace.run(edit @round, frame)
  sound.play(@round.bursts[heard..])
  if is_decided() and not was_decided and @origin == :own { save_outcome() }
  has_faded = @round.bursts.all(burst => burst.last_tick() + closing_ticks <= @round.now)
  if @round.is_over() and has_faded {
    review.open(@round)
    unfinished_storage.forget()
  } else if @round.now / remembering_ticks != before / remembering_ticks {
    remember()
  }
}

// A win counts as soon as the last scrap bursts, even if the player leaves before its ring fades.
fn is_decided() -> Bool { @round.is_clear() or @round.is_over() }

fn save_outcome() {
  // Only the player's own rounds earn anything.
  proved require @origin == :own

  // If storage is nearly full, the unfinished round mustn't take the room that the result needs.
  unfinished_storage.forget()
  @results.record(@hall, @round)
  remember()
}

// The page may have opened in a hall that the recovered results show to have been cleared.
fn leave_cleared_hall(opened_in: Hall) {
  next = @results.opening_hall
  if @hall == opened_in and @hall != next and not has_moves() { start(next) }
}

// Brings back the round that was left unfinished, if there is one.
pub fn carry_on() {
  if unfinished_storage.recall() is some(left) { bring_back(left) }
}

fn bring_back(take left: Unfinished) {
  whose: Origin = if left.is_borrowed { :borrowed } else { :own }
  set_round(left.hall, left.round, whose, undone: left.last_try)
  if @last_try is some(undone) { @aim = undone.place }
  @pace.halt()
  toasts.show("Carrying on where you left off.")

  // Its result may have found no room when it was decided.
  if is_decided() and @origin == :own { save_outcome() }
}

// Back and Forward can wake a page as it was left, after another has taken up its round. If this
// one played on, it would remember its own over that, so it goes by what's remembered, as a reload
// does.
task catch_up {
  loop {
    await Window.wait_for(["pagehide"])
    was_remembered = unfinished_storage.has_round()
    await Window.wait_for(["pageshow"])
    if review.report is not none or not has_moves() { continue }
    match unfinished_storage.recall() {
      some(left) => if left != in_play() or not @is_paused { bring_back(left) }
      // It has been ended since, unless there had been no room for it.
      none => if was_remembered { start(@hall) }
    }
  }
}

fn has_moves() -> Bool { @round.knocks_used() > 0 or @last_try is not none }

// With nothing to lose, this leaves alone whatever another tab has remembered.
fn remember() {
  if has_moves() { unfinished_storage.keep(in_play()) }
}

fn in_play() -> Unfinished {
  Unfinished { hall: @hall, round: @round, last_try: @last_try, is_borrowed: @origin != :own }
}
