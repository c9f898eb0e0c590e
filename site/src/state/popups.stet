// The numbers that float up from rooms whose cheer has just changed.
import ../rules/cheer { Change }

const lifetime_seconds = 1.3

pub var changes: List<Change> = []

// This runs from 0 when they appear to 1 when they're gone.
pub var age = 0.0

pub fn show(take latest: List<Change>) {
  @changes = latest
  @age = 0.0
}

pub fn advance(seconds: F64) {
  @age = min(@age + seconds / lifetime_seconds, 1.0)
  if @age == 1.0 { @changes = [] }
}
