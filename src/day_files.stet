// The files that are kept for one day.
import io
import time { Date }
import ./day { Day }

pub data DayFiles { folder: Path, date: Date }

// Keeps out a second board for the same day, whose saves would overwrite this one's.
pub fn DayFiles.lock(self) -> io.Lock {
  io.make_folders(@folder)
  io.lock("{@folder}/.{@date}.lock", 0s)
}

pub fn DayFiles.sign_ins(self) -> Path { "{@folder}/{@date}-sign-ins.json" }

pub fn DayFiles.read_sign_ins(self) -> List<u8>? {
  io.read(@sign_ins()) catch io.Error { reason: :missing, .. } { none }
}

pub fn DayFiles.save_sign_ins(self, day: Day) {
  claim if succeeds {
    any io.save(path, contents, durable) returned _ {
      durable and path == @sign_ins() and contents == day.to_json().bytes
    }
  }

  io.save(@sign_ins(), day.to_json())
}

// The stage manager writes this file, and the board only reads it.
pub fn DayFiles.calls(self) -> Path { "{@folder}/{@date}-calls.json" }

pub fn DayFiles.read_calls(self) -> List<u8>? {
  io.read(@calls()) catch io.Error { reason: :missing, .. } { none }
}

fn DayFiles.hours(self) -> Path { "{@folder}/{@date}-hours.csv" }

pub fn DayFiles.may_have_hours(self) -> Bool {
  io.exists(@hours()) catch _ { true }
}

// Returns the file's name. It's replaced whole, so saving twice records nothing twice.
pub fn DayFiles.save_hours(self, spreadsheet: Str) -> Text {
  io.save(@hours(), spreadsheet)
  "{@hours().display()}"
}
