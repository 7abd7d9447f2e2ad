// The records that a game has in hand, and how saving them stands.
//
// App marks the book as due when a trip that counts has ended. main saves it as the game starts,
// whenever it's due, and once more at the end if the latest try failed.
import io
import json
import ./record_file
import ./records { Records }

// `failed` holds the reason, in words for the player.
pub type Saving = done | due | failed(Text)

pub data RecordBook { records: Records = Records.new(), saving: Saving = :done }

// Saves these records, takes in any others that the file has, and notes how that went. There's no
// path if the player has no home folder.
pub fn RecordBook.save(edit self, path: Path?) {
  file = path else {
    @saving = :failed("there's no home folder")
    return
  }

  @saving = :done
  record_file.sync(file, edit @records) catch e {
    @saving = match e {
      // The error's own path may be the folder's, or a temporary file's.
      io.Error(error) => :failed(io.error(file, error.reason).unquoted())
      json.Error(_) => :failed("{file.display()}: the file isn't understood")
    }
  }
}
