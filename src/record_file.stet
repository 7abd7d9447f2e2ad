// The file that keeps the records from one game to the next. Several games may share it.
import file_details
import io
import json
import settings
import ./records { Records }

// The screen is frozen while the game waits for another to finish saving.
const longest_wait = 2s

// `io.update` saves whatever its closure returns, so failing with this is the only way to leave a
// missing file missing. It's still worth calling, since it finds out if the folder can be written.
type NothingToSave {}

pub fn default_path() -> Path? {
  settings.path("HOME/.shaken-soda-records.json") catch _ { none }
}

// Adds the file's records to these, and these to the file's. Fails unless the file has them all,
// and could take more.
pub fn sync(path: Path, edit records: Records) {
  claim records.keeps(old records)
  claim never uses files except [files.read, io.open_to_write, io.update]

  // A signal to stop mustn't cut this short.
  as_cleanup(() => {
    load(path, edit records)
    check_writable(path)
    io.update(path, wait: longest_wait, contents => updated(contents, edit records))
  }) catch NothingToSave {} {}  // All is well, and the file can wait for its first record.
}

// This comes first, so that the records in a file that can't be written are still shown.
fn load(path: Path, edit records: Records) {
  file = file_details.open_regular_file(path) catch io.Error { reason: :missing, .. } { return }
  records.merge(json.decode_saved<Records>(file.read_all()))
}

// An update that has nothing to add wouldn't find out that the file is read-only.
fn check_writable(path: Path) {
  _ = io.open_to_write(path, create: false) catch io.Error { reason: :missing, .. } { return }
}

// Returns what the file should hold. Another game may have saved since `load`, but can't now.
fn updated(contents: [u8]?, edit records: Records) -> List<u8> {
  claim records.keeps(old records)

  // The file gets the game's records, which by then include all that any game had saved in it.
  claim if succeeds { json.spells(result, records) or contents == result }
  claim every saved: Records {
    if succeeds and contents is some(bytes) and json.spells(bytes, saved) {
      records.keeps(saved) and (json.spells(result, records) or saved.keeps(records))
    }
  }

  if contents is some(bytes) {
    saved = json.decode_saved<Records>(bytes)
    records.merge(saved)
    if records == saved { return copy bytes }
  } else if records == Records.new() {
    fail NothingToSave {}
  }

  json.encode(records).into_bytes()
}
