// The trial that this tab is running, or its result.
import ./bests { Fate, Record }
import ./plant { Plant }
import ./records
import ./shifts { Shift }
import ./trials { Findings }
import ./workshop

// How the workshop stood when the trial began, and whether a pile has been tipped out of its line.
data Trial { shift: Shift, changes: Int, start_overs: Int, is_tipped: Bool = false }

pub type Cause = machines_changed | pile_tipped
pub type Status = no_trial | under_way | called_off(Cause)

// `rival` is the shift's best from before this trial.
pub data Ruling { found: Findings, record: Record, rival: Record?, fate: Fate, is_saved: Bool }

var trial: Trial? = none
pub live status = status_of(@trial)

// How many trials this tab has begun.
pub var starts = 0
pub var seconds_left = trials.trial_seconds
pub var ruling: Ruling? = none

fn status_of(latest: Trial?) -> Status {
  began = latest else return :no_trial
  if began.shift != workshop.shift or began.start_overs != workshop.start_overs { return :no_trial }

  if began.is_tipped { return :called_off(:pile_tipped) }
  if began.changes == workshop.changes { :under_way } else { :called_off(:machines_changed) }
}

pub fn start() {
  workshop.read_again()
  @trial = Trial {
    shift: workshop.shift,
    changes: workshop.changes,
    start_overs: workshop.start_overs,
  }

  (@seconds_left, @ruling) = (trials.trial_seconds, none)
  @starts += 1
}

// Puts away the trial, its notice or its result.
pub fn dismiss() { (@trial, @ruling) = (none, none) }

// A result has to depend only on the shift and its machines, so a line that's tipped isn't judged.
pub fn note_tipping() {
  if @status == :under_way and edit @trial is some(began) { began.is_tipped = true }
}

// It's called after every step, since a frame may run the line past the end of the trial.
pub fn observe(line: Plant) {
  if @status != :under_way { return }
  @seconds_left = trials.seconds_left(line)
  found = trials.findings(line) else return

  workshop.read_again()
  if @status == :under_way { (@trial, @ruling) = (none, rule_on(found)) }
}

fn rule_on(found: Findings) -> Ruling {
  claim before records.keep(kept) { bests.fate_of(record: kept) returned :kept }

  records.read_again()
  rival = records.best(workshop.shift)
  record = Record.of(workshop.shift, workshop.layout.machines, found)
  fate = bests.fate_of(record, workshop.layout.machines, rival)
  is_saved = fate == :kept and records.keep(record)
  Ruling { found, record, rival, fate, is_saved }
}
