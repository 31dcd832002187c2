// A trial's countdown, and its result.
import icons { Icon }
import ../judging { Cause, Ruling }
import ../report { percent }
import ../trials { Stars, high_score }
import ../workshop
import ./streams { StreamsTable }

// It lies over the belts, so that the hall doesn't move under a drag that calls the trial off.
pub view TrialStatus() {
  <div class="trial-status">
    if judging.status == :under_way { <p role="timer">"Trial: {judging.seconds_left} s left"</p> }
    <div role="status">
      if judging.status is :called_off(cause) {
        <p>"{cause_wording(cause)}, so the trial is off." <Dismiss label="Close the notice"/></p>
      } else if judging.ruling is some(ruling) {
        <span class="sr-only">
          "The trial is over, with a score of {percent(ruling.found.score)}."
        </span>
      }
    </div>
  </div>
}

table cause_wording(cause: Cause) -> Str {
  :machines_changed => "The machines changed"
  :pile_tipped      => "A bin was tipped out"
}

pub view TrialResult(ruling: Ruling) {
  found = ruling.found
  held = found.streams
    .filter(row => row.held_up > 0)
    .map(row => "{row.held_up.with_commas()} g of {row.material.name}")

  <section class="result" aria-labelledby="result-title">
    <header>
      <h2 id="result-title">"Trial score: {percent(found.score)}"</h2>
      if workshop.shift.gives_stars() { <StarRow stars={found.stars}/> }
      <Dismiss label="Close the result"/>
    </header>
    <p>
      "{found.bales_shipped.with_noun("bale", "bales")} shipped, and {found.bales_refused} refused."
    </p>
    if workshop.shift.gives_stars() { <p>{next_star(found.stars)}</p> }
    <p class="standing">"{comparison(ruling)} {fate_wording(ruling)}"</p>
    if not held.is_empty() {
      <p class="held-up">"Held up in the hall: {held.join(", ")}."</p>
    }
    <StreamsTable rows={found.streams} label="The whole trial's streams, in grams"/>
  </section>
}

fn next_star(stars: Stars) -> Text {
  match stars {
    0 => "For a star, every bin has to ship a bale."
    1 => "For a second star, no bale may be refused."
    2 => "For a third star, the score has to be at least {percent(high_score)}."
    else => "That's all three stars."
  }
}

fn comparison(ruling: Ruling) -> Text {
  best = ruling.rival else return ""
  verb = if ruling.record.beats(best) {
    "beats"
  } else if best.beats(ruling.record) {
    "falls short of"
  } else {
    "ties with"
  }

  "This {verb} your best of {best.stars.with_noun("star", "stars")} and {percent(best.score)}."
}

fn fate_wording(ruling: Ruling) -> Text {
  match ruling.fate {
    :kept if ruling.is_saved => "It's your new best."
    :kept =>
      "It's your new best, but couldn't be saved. It lasts until you close or reload the page."
    :no_better => "The earlier one stays."
    :no_star => "Only a result with a star is kept."
    :shown_way => "It's Show me a way's arrangement, so it isn't kept."
    :no_stars_here => "The open day has no stars, so this isn't kept."
  }
}

pub view StarRow(stars: Stars) {
  <span class="stars" role="img" aria-label={stars.with_noun("star", "stars")}>
    for star in 1..=3 {
      <i class.earned={star <= stars}><Icon name={icons.star}/></i>
    }
  </span>
}

view Dismiss(label: Str) {
  fn close() {
    judging.dismiss()
    Window.focus("run-trial")
  }

  <button class="ghost icon small" aria-label={label} on.click={close()}>
    <Icon name={icons.x}/>
  </button>
}
