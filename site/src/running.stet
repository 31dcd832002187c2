// Keeps the plant running, and draws it on each frame.
import browser
import gpu
import graphics
import widgets/toasts
import ./following { Pick }
import ./judging
import ./picture/scene
import ./plant { Plant }
import ./records
import ./report { Report }
import ./scraps { Scrap }
import ./shifts { Shift }
import ./stock { Stock }
import ./timing { step_seconds }
import ./workshop

// Figures that change more often than this are hard to read.
const report_milliseconds = 250.0

pub table Pace | label: Str     | speed: F64 {
  paused       | "Pause"        | 0.0
  slow         | "Slow motion"  | 0.25
  usual        | "Usual pace"   | 1.0
  fast         | "Fast forward" | 3.0
}

pub var pace = Pace.usual

// This is none while the page is still finding out.
pub var has_gpu: Bool? = none
pub var report = Report {}
pub var shows_streams = false
var picked: Pick? = none
pub var specimen: Scrap? = none
var is_asked_to_tip = false

// How many times this tab has started over for a new visitor.
pub var visits = 0
var screen: HTMLCanvasElement? = none

pub fn draw_on(canvas: HTMLCanvasElement) { @screen = canvas }

pub fn pick(asked: Pick) { @picked = asked }

// The bins are tipped in the next frame, before the line takes another step.
pub fn ask_to_tip() { @is_asked_to_tip = true }

pub fn set_pace(chosen: Pace) { @pace = chosen }

pub fn toggle_pace(chosen: Pace) {
  @pace = if @pace == chosen { :usual } else { chosen }
}

pub fn toggle_streams() { @shows_streams = not @shows_streams }

// Leaves the page as on a first visit.
pub fn start_over() {
  workshop.start_over()
  records.remove_all()
  (@report, @picked, @shows_streams) = (Report {}, none, false)
  @visits += 1
}

// A browser may take its GPU away, as after a long sleep. The plant is kept on the CPU, so it loses
// nothing.
task find_gpu {
  loop {
    @has_gpu = await gpu.start()
    if @has_gpu == true {
      await gpu.lost()
      @has_gpu = none
    }

    await sleep(2s)
  }
}

task run_plant {
  restart on workshop.shift, @visits, judging.starts

  // A press of Tip out, and its notice, belong to the line that was running then.
  @is_asked_to_tip = false
  tell_of_tipping.stop()

  var line = Plant(workshop.shift.job().order, shifts.page_seed)
  line.install(workshop.layout.machines)
  if judging.status == :under_way {
    if @pace == :paused { @pace = :usual }
  } else {
    judging.dismiss()
    warm_up(edit line)
    @pace = :usual
  }

  (@report, @specimen) = (Report.of(line), none)
  await keep_running(edit line)
}

fn keep_running(edit line: Plant) {
  // Until the visitor leaves the shift, runs a trial or starts over, the page never makes a new
  // plant.
  claim never uses Plant.new
  claim never uses Stock.tip_out except [tip_out]

  var last_frame = await Window.next_frame(), lag = 0.0, next_report = 0.0
  loop {
    now = await Window.next_frame()

    // A hidden tab gets no frames, so the gap is limited.
    elapsed = min((now - last_frame) / 1000.0, 0.1) * @pace.speed
    last_frame = now
    line.install(workshop.layout.machines)
    if @picked.take() is some(asked) {
      line.follow(asked)
      @specimen = line.followed_scrap()
    }

    if @is_asked_to_tip {
      @is_asked_to_tip = false
      tell_of_tipping(tip_out(edit line))
      next_report = now
    }

    lag -= elapsed
    while lag < 0.0 {
      line.step()
      judging.observe(line)
      lag += step_seconds
    }

    if now >= next_report {
      publish(Report.of(line))
      if line.followed_scrap() is some(scrap) { @specimen = scrap }
      next_report = now + report_milliseconds
    }

    if @has_gpu == true and @screen is some(canvas) {
      graphics.resize_to_display(canvas, most_pixels: 2_500_000)
      scene.draw(canvas, line, workshop.layout.machines, F32(lag), F32(elapsed))
    }
  }
}

fn tip_out(edit line: Plant) -> Int {
  // A trial always hears of a pile that's tipped, and of nothing less.
  claim after Plant.tip_out(_) returned grams { grams == 0 or judging.note_tipping called }
  claim before judging.note_tipping() {
    any Plant.tip_out(_) returned grams { grams != 0 }
  }

  grams = line.tip_out()
  if grams != 0 { judging.note_tipping() }
  grams
}

action tell_of_tipping(grams: Int) {
  restart if running

  notice = if grams == 0 {
    "No bin is dirty."
  } else {
    "Tipped {grams.with_commas()} g back into the shredder."
  }

  // Only a toast that has a button goes when this is restarted or stopped.
  _ = await toasts.show_with_button(notice, "OK", duration: 5s)
}

// A shift begins with its line already running. At the start of a visit, when there's no report
// yet, it has been running for long enough to have shipped some bales, which takes a moment to work
// out.
fn warm_up(edit line: Plant) {
  line.run_for(if @report.gauges.is_empty() { 30.0 } else { 4.0 })
}

fn publish(take latest: Report) {
  if latest.is_done() and not @report.is_done() and workshop.shift != :open_day {
    workshop.finish()
  }

  @report = latest
}
