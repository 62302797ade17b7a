// The panel that says which hall this is, and how the round is going.
import icons { Icon }
import ./game
import ./hall { Hall }
import ./picker { Stars }
import ./progress { outcome_of }
import ./review
import ./round { Round, most_knocks }
import ./sharing { ShareButton }
import ./tally
import ./words

pub view Score() {
  live is_replaying = review.report is not none and review.mode == :replay
  live moment = if @is_replaying { review.replay.tick() } else { game.round.now }
  live hauls = tally.hauls_at(game.round, @moment)
  live cleared = @hauls.sum()
  live total = game.round.scraps.size

  <section class="score">
    <hgroup>
      <p class="eyebrow">
        match game.origin {
          :own => "Hall {game.hall.number()} of {Hall.all.size}"
          :shared => "A shared sweep of hall {game.hall.number()}"
          :borrowed => "A borrowed sweep of hall {game.hall.number()}"
        }
      </p>
      <h2>{game.hall.title}</h2>
      <p class="blurb">{words.blurb_of(game.hall)}</p>
    </hgroup>
    <div class="figures">
      <div class="cleared">
        <p><strong>{@cleared}</strong> " of {@total} cleared"</p>
        <progress aria-label="Scraps cleared" value={@cleared} max={@total}></progress>
      </div>
      <ol class="knocks" aria-label="Knocks">
        for knock in 0..most_knocks { <Knock haul={@hauls.get(knock)}/> }
      </ol>
    </div>
    if game.origin == :borrowed {
      <p class="borrowed muted">"This round is borrowed, and earns nothing."</p>
    }
    <p role="status">
      if game.last_try is some(undone) {
        <strong class="last-try">"Last try: +{undone.haul}"</strong> " "
      }
      if game.is_paused { {pause_notice(game.round)} } else { {advice(game.round)} }
    </p>
    if review.report is some(report) { <Verdict longest_chain={report.longest_chain()}/> }
  </section>
}

view Verdict(longest_chain: Int) {
  live next = if game.round.is_clear() and game.origin == :own { game.hall.next() } else { none }

  <div class="verdict">
    if game.round.is_clear() and game.origin != :borrowed {
      <Stars count={outcome_of(game.round).stars()}/>
    }
    <p class="longest muted">"Longest chain: {longest_chain.with_noun("scrap", "scraps")}"</p>
    <div class="row choices">
      if @next is some(hall) {
        <button class="primary" on.click={game.start(hall)}>
          "Next hall"<Icon name={icons.arrow_right}/>
        </button>
      }
      <button class.primary={@next is none} on.click={game.start(game.hall)}>
        if game.origin == :shared { "Try it yourself" } else { "Try again" }
      </button>
      <ShareButton/>
    </div>
    <div class="row retries">
      for knock in 1..=game.round.knocks_used() {
        <button class="small" on.click={game.retry(knock)}>"Retry from knock {knock}"</button>
      }
    </div>
  </div>
}

// `haul` is none until the knock has been used.
view Knock(haul: Int?) {
  <li class.used={haul is not none}>
    if haul is some(count) {
      "+{count}"
    } else {
      <Icon name={icons.brush_cleaning}/>
      <span class="sr-only">"Unused"</span>
    }
  </li>
}

fn pause_notice(round: Round) -> Str {
  if round.can_knock() {
    "Paused. Knock whenever you like, or press Pause to go on."
  } else {
    "Paused. Press Pause to go on."
  }
}

fn advice(round: Round) -> Text {
  haul = tally.hauls(round).last()
    else return "Clear the hall in three knocks of the broom. Wait for the scraps to crowd together, then click or tap among them."

  if not round.is_quiet() { return "The broom waits until the last burst has faded." }
  knocks = round.knocks_used()
  left = (round.scraps.size - round.cleared_count()).with_noun("scrap", "scraps")
  if round.is_clear() {
    return "Swept clean in {knocks.with_noun("knock", "knocks")}!"
  }

  if round.is_over() { return "Out of knocks, with {left} left." }
  outcome = if haul == 0 { "That knock touched nothing." } else { "That knock cleared {haul}." }
  "{outcome} You have {(most_knocks - knocks).with_noun("knock", "knocks")} for {left}."
}
