// The dialog in which a hall is chosen.
import icons { Icon }
import widgets/dialog
import ./game
import ./hall { Hall }
import ./look { look_of }
import ./progress { Outcome }

pub view Picker(on.close) {
  <dialog.Dialog class="picker" aria-label="Choose a hall" on.close={on.close()}>
    <header>
      <h2>"Tonight’s rounds"</h2>
      <button class="ghost icon" aria-label="Close" on.click={on.close()}>
        <Icon name={icons.x}/>
      </button>
    </header>
    <div class="halls">
      for hall in Hall.all { <Card hall={hall} on.pick={on.close()}/> }
    </div>
  </dialog.Dialog>
}

view Card(hall: Hall, on.pick) {
  <div class="hall">
    <button
      class="plain"
      aria-current={hall == game.hall}
      on.click={
        on.pick()
        game.start(hall)
      }
    >
      <Plan hall={hall}/>
      <strong>{hall.title}</strong>
      <Best outcome={game.progress.best(hall)}/>
    </button>
    if game.progress.has_round(hall) {
      <button
        class="small"
        aria-label="Look back at {hall.title}"
        on.click={
          on.pick()
          game.look_back(hall)
        }
      >
        "Look back"
      </button>
    }
  </div>
}

view Best(outcome: Outcome?) {
  match outcome {
    none => <small>"Not swept yet"</small>
    some(best) if best.left > 0 => <small>"Best: {best.left} left"</small>
    some(best) => <Stars count={best.stars()}/>
  }
}

pub view Stars(count: Int) {
  <span class="stars" role="img" aria-label="{count} of 3 stars">
    for star in 0..3 {
      <span class.earned={star < count}><Icon name={icons.star}/></span>
    }
  </span>
}

// A small map of the hall, with the start of each scrap's path.
view Plan(hall: Hall) {
  <svg class="plan" viewBox="-4600 -4600 9200 9200" aria-hidden="true">
    <circle r="4500"/>
    for number, scrap in hall.scraps() key number {
      places = List.filled_by(16, step => scrap.drift.at(step * 40))
      <polyline
        stroke={look_of(scrap.quirk).color}
        points={places.map(place => "{place.x},{place.y}").join(" ")}
      />
    }
  </svg>
}
