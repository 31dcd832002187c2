// A trial's countdown, and its result.
import icons { Icon }
import ../judging
import ../report { percent }
import ../trials { Findings, Stars, high_score }
import ../workshop
import ./streams { StreamsTable }

// It lies over the belts, so that the hall doesn't move under a drag that calls the trial off.
pub view TrialStatus() {
  <div class="trial-status">
    if judging.status == :under_way { <p role="timer">"Trial: {judging.seconds_left} s left"</p> }
    <div role="status">
      if judging.status == :called_off {
        <p>"The machines changed, so the trial is off." <Dismiss label="Close the notice"/></p>
      } else if judging.findings is some(found) {
        <span class="sr-only">"The trial is over, with a score of {percent(found.score)}."</span>
      }
    </div>
  </div>
}

pub view TrialResult(found: Findings) {
  <section class="result" aria-labelledby="result-title">
    <header>
      <h2 id="result-title">"Trial score: {percent(found.score)}"</h2>
      if workshop.shift.gives_stars() { <StarRow stars={found.stars}/> }
      <Dismiss label="Close the result"/>
    </header>
    <p>"{found.bales_shipped.with_noun("bale", "bales")} shipped, and {found.bales_refused} refused."</p>
    if workshop.shift.gives_stars() { <p>{next_star(found.stars)}</p> }
    <StreamsTable rows={found.streams} label="The whole trial's streams, in grams"/>
  </section>
}

fn next_star(stars: Stars) -> Text {
  match stars {
    0 => "For a star, every bin has to ship a bale."
    1 => "For a second star, no bale may be refused."
    2 => "For a third star, the score has to be at least {percent(high_score)}."
    else => "That's all three stars."
  }
}

pub view StarRow(stars: Stars) {
  <span class="stars" role="img" aria-label={stars.with_noun("star", "stars")}>
    for star in 1..=3 { <i class.earned={star <= stars}><Icon name={icons.star}/></i> }
  </span>
}

view Dismiss(label: Str) {
  fn close() {
    judging.dismiss()
    Window.focus("run-trial")
  }

  <button class="ghost icon small" aria-label={label} on.click={close()}><Icon name={icons.x}/></button>
}
