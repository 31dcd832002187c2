// Every result that has been a shift's best in this browser.
//
// A browser has no lock on its storage, so in one shared slot a tab could overwrite a better result
// that it hadn't heard of. Instead each record has its own key, and is never written again.
import json
import storage
import ./bests { Record }
import ./shifts { Shift }
import ./workshop

const key_prefix = "shreds.best/"

var saved = read_saved()
live other_tabs = storage.watch(key_prefix, on.outside_change: read_again())

// Those that the browser wouldn't take.
var unsaved: List<Record> = []

task drop_unsaved {
  restart on workshop.start_overs

  @unsaved = []
}

// An unsaved record beat all that were saved by then, so it's earlier than any that it ties with.
pub fn best(shift: Shift) -> Record? { bests.best_of(@unsaved + @saved, shift) }

// Returns false if the record couldn't be saved, and so will last only as long as the page.
pub fn keep(record: Record) -> Bool {
  // It writes only to a key that holds nothing.
  claim before Storage.set_if_unchanged(_, _, held, _) { held is none }
  claim Storage.set never called

  key = "{key_prefix}{record.shift.name}/{record.stars}/{record.score}"
  is_saved = Storage.set_if_unchanged(:local, key, none, json.encode(record))
  if not is_saved { @unsaved.push(record) }
  read_again()
  is_saved
}

pub fn remove_all() {
  for key in keys() { _ = Storage.set(:local, key, none) }
  read_again()
}

pub fn read_again() { @saved = read_saved() }

fn read_saved() -> List<Record> {
  keys().filter_map(key => json.try_decode<Record>(try Storage.get(:local, key)))
}

fn keys() -> List<Text> {
  Storage.keys(:local).filter(key => key.starts_with(key_prefix))
}
