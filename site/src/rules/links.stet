// Where a link leads. It names a bubble by its key.
import time { Date }
import ./levels { Level }

pub type Destination = bubble(Level) | not_out_yet(Date) | nowhere

pub fn destination(key: Str, today: Date) -> Destination {
  claim every level: Level {
    (result == :bubble(level))
      == (level.key() == key and not (level is :daily(date) and date > today))
  }

  claim every date: Date {
    (result == :not_out_yet(date)) == ("{date}" == key and date > today)
  }

  match Level.named(key) {
    some(:daily(date)) if date > today => :not_out_yet(date)
    some(level) => :bubble(level)
    none => :nowhere
  }
}
