// The bar above the picture, where a visitor picks a shift.
import icons { Icon }
import widgets/tabs
import ../grading { limit_percent }
import ../shifts { Shift }
import ../workshop

pub view Masthead() {
  <header class="masthead">
    <h1>"Sorting the Shreds"</h1>
    <tabs.Tabs
      id="shifts"
      aria-label="Shifts"
      items={Shift.all}
      selected={workshop.shift}
      on.select={workshop.begin(value)}
    >
      view label(shift) {
        {shift.title}
        if workshop.is_finished(shift) {
          <span class="done" role="img" aria-label="done"><Icon name={icons.check}/></span>
        }
      }
    </tabs.Tabs>
  </header>
  <p class="brief">
    {workshop.shift.job().brief}
    <span>
      if workshop.shift == :open_day {
        " A bale ships only if under {limit_percent}% of it is other material."
      } else {
        " Ship a bale from each bin, with under {limit_percent}% of other material."
      }
    </span>
  </p>
}
