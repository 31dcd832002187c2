// Keeps the plant running, and draws it on each frame.
import browser
import gpu
import graphics
import widgets/toasts
import ./following { Pick }
import ./judging
import ./picture/scene
import ./plant { Plant }
import ./records
import ./report { Report }
import ./scraps { Scrap }
import ./shifts
import ./stock { Stock }
import ./timing { FrameClock }
import ./workshop

// A shift begins with its line already running. At the start of a visit it has run for long enough
// to have shipped some bales, which takes a moment to work out.
const shift_warm_up_seconds = 4.0
const visit_warm_up_seconds = 30.0

// Figures that change more often than this are hard to read.
const report_milliseconds = 250.0

pub table Pace | label: Str     | speed: F64 {
  paused       | "Pause"        | 0.0
  slow         | "Slow motion"  | 0.25
  usual        | "Usual pace"   | 1.0
  fast         | "Fast forward" | 3.0
}

pub var pace = Pace.usual

// This is none while the page is still finding out.
pub var has_gpu: Bool? = none
pub var report = Report {}
pub var shows_streams = false
var picked: Pick? = none
pub var specimen: Scrap? = none
var is_asked_to_tip = false
var screen: HTMLCanvasElement? = none

// How many of `workshop.start_overs` were this tab's, since it was loaded. Only those start its
// line again.
pub var start_overs_here = 0

// This is true from when the page is loaded or starts over, until its first line is made.
var is_new_visit = true

pub fn draw_on(canvas: HTMLCanvasElement) { @screen = canvas }

pub fn pick(asked: Pick) { @picked = asked }

// The bins are tipped in the next frame, before the line takes another step.
pub fn ask_to_tip() { @is_asked_to_tip = true }

pub fn set_pace(chosen: Pace) { @pace = chosen }

pub fn toggle_pace(chosen: Pace) {
  @pace = if @pace == chosen { :usual } else { chosen }
}

pub fn toggle_streams() { @shows_streams = not @shows_streams }

// Leaves the page as on a first visit. The new count makes `run_plant` start again.
pub fn start_over() {
  workshop.start_over()
  records.remove_all()
  (@is_new_visit, @picked, @shows_streams) = (true, none, false)
  @start_overs_here += 1
}

// A browser may take its GPU away, as after a long sleep. The plant is kept on the CPU, so it loses
// nothing.
task find_gpu {
  loop {
    @has_gpu = await gpu.start()
    if @has_gpu == true {
      await gpu.lost()
      @has_gpu = none
    }

    await sleep(2s)
  }
}

task run_plant {
  restart on workshop.shift, @start_overs_here, judging.starts

  // A press of Tip out, and its notice, belong to the line that was running then.
  @is_asked_to_tip = false
  tell_of_tipping.stop()

  var line = Plant(workshop.shift.job().order, shifts.page_seed)
  line.install(workshop.layout.machines)
  if judging.status == :under_way {
    if @pace == :paused { @pace = :usual }
  } else {
    judging.dismiss()
    line.run_for(if @is_new_visit { visit_warm_up_seconds } else { shift_warm_up_seconds })
    @pace = :usual
  }

  (@is_new_visit, @report, @specimen) = (false, Report.of(line), none)
  await keep_running(edit line)
}

fn keep_running(edit line: Plant) {
  // Until the visitor leaves the shift, runs a trial or starts over, the page never makes a new
  // plant.
  claim never uses Plant.new
  claim never uses Stock.tip_out except [tip_out]

  var clock = FrameClock(await Window.next_frame()), next_report = 0.0
  loop {
    now = await Window.next_frame()
    line.install(workshop.layout.machines)
    take_up_pick(edit line)
    was_asked_to_tip = take_up_tipping(edit line)
    run_steps(edit line, clock.advance(now, @pace.speed))
    if was_asked_to_tip or now >= next_report {
      publish(line)
      next_report = now + report_milliseconds
    }

    draw(line, clock)
  }
}

fn take_up_pick(edit line: Plant) {
  asked = @picked.take() else return
  line.follow(asked)
  @specimen = line.followed_scrap()
}

// Returns true if Tip out has been pressed since the last frame.
fn take_up_tipping(edit line: Plant) -> Bool {
  if not @is_asked_to_tip { return false }
  @is_asked_to_tip = false
  tell_of_tipping(tip_out(edit line))
  true
}

fn tip_out(edit line: Plant) -> Int {
  // A trial always hears of a pile that's tipped, and of nothing less.
  claim after Plant.tip_out(_) returned grams { grams == 0 or judging.note_tipping called }
  claim before judging.note_tipping() {
    any Plant.tip_out(_) returned grams { grams != 0 }
  }

  grams = line.tip_out()
  if grams != 0 { judging.note_tipping() }
  grams
}

action tell_of_tipping(grams: Int) {
  restart if running

  notice = if grams == 0 {
    "No bin is dirty."
  } else {
    "Tipped {grams.with_commas()} g back into the shredder."
  }

  // Only a toast that has a button goes when this is restarted or stopped.
  _ = await toasts.show_with_button(notice, "OK", duration: 5s)
}

fn run_steps(edit line: Plant, count: Int) {
  for _ in 0..count {
    line.step()
    judging.observe(line)
  }
}

// Brings the page's figures up to date. The card of a scrap that has landed stays as it last was.
fn publish(line: Plant) {
  latest = Report.of(line)
  if latest.is_done() and not @report.is_done() and workshop.shift != :open_day {
    workshop.finish()
  }

  @report = latest
  if line.followed_scrap() is some(scrap) { @specimen = scrap }
}

fn draw(line: Plant, clock: FrameClock) {
  if @has_gpu == true and @screen is some(canvas) {
    graphics.resize_to_display(canvas, most_pixels: 2_500_000)
    scene.draw(canvas, line, workshop.layout.machines, F32(clock.lag), F32(clock.elapsed))
  }
}
