// The bar above the picture, where a visitor picks a shift and a pace.
import icons { Icon }
import widgets/tabs
import ../grading { limit_percent }
import ../records
import ../running { Pace }
import ../shifts { Shift }
import ../workshop
import ./keys { Help }
import ./scales { Scales }
import ./trial { StarRow }

pub view Masthead() {
  var shows_scales = false
  var shows_help = false

  <header class="masthead">
    <h1>"Sorting the Shreds"</h1>
    <tabs.Tabs
      id="shifts"
      aria-label="Shifts"
      items={Shift.all}
      selected={workshop.shift}
      on.select={workshop.begin(value)}
    >
      view label(shift) {
        {shift.title}
        if workshop.is_finished(shift) {
          <span class="done" role="img" aria-label="done"><Icon name={icons.check}/></span>
        }
        if records.best(shift) is some(best) { <StarRow stars={best.stars}/> }
      }
    </tabs.Tabs>
    <div class="row">
      <Paces/>
      <button
        class="ghost icon"
        aria-label="Scales"
        data-tip="Where every gram is"
        on.click={@shows_scales = true}
      >
        <Icon name={icons.scale}/>
      </button>
      <button class="ghost icon" aria-label="Help" data-tip="Help" on.click={@shows_help = true}>
        <Icon name={icons.circle_question_mark}/>
      </button>
    </div>
  </header>
  if @shows_scales { <Scales on.close={@shows_scales = false}/> }
  if @shows_help { <Help on.close={@shows_help = false}/> }
  <Brief/>
}

view Brief() {
  <p class="brief">
    {workshop.shift.job().brief}
    <span>
      if workshop.shift == :open_day {
        " A bale ships only if under {limit_percent}% of it is other material."
      } else {
        " Ship a bale from each bin, with under {limit_percent}% of other material."
      }
    </span>
  </p>
}

view Paces() {
  <div class="segmented" role="group" aria-label="Pace">
    for pace in Pace.all {
      <button
        aria-label={pace.label}
        data-tip={pace.label}
        aria-pressed={running.pace == pace}
        on.click={running.set_pace(pace)}
      >
        match pace {
          :paused => <Icon name={icons.pause}/>
          :slow => <Icon name={icons.snail}/>
          :usual => <Icon name={icons.play}/>
          :fast => <Icon name={icons.fast_forward}/>
        }
      </button>
    }
  </div>
}
