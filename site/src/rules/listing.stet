// The player's own list, of the free bubbles and earlier daily ones that they've played.
import time { Date }
import ./codes { Code, Serial, last_serial }
import ./games { Games }
import ./levels { Level }
import ./record { Record }

spec fn has_progress(level: Level, games: Games, record: Record) -> Bool {
  (record.stars.get(level.key()) else 0) > 0 or games.kept.has(level.key())
}

spec fn belongs(level: Level, games: Games, record: Record, today: Date) -> Bool {
  match level {
    :numbered(_) => false
    :daily(date) => has_progress(level, games, record) and date < today
    :free(_) => has_progress(level, games, record)
  }
}

spec fn may_precede(one: Level, other: Level, games: Games) -> Bool {
  match (one, other) {
    (:free(_), :free(_)) => games.play_order(one.key()) >= games.play_order(other.key())
    (:free(_), :daily(_)) => true
    (:daily(first), :daily(second)) => first >= second
    else => false
  }
}

pub fn my_list(games: Games, record: Record, today: Date) -> List<Level> {
  claim every level: Level { result.has(level) == belongs(level, games, record, today) }
  claim every i in 1..result.size { may_precede(result[i - 1], result[i], games) }

  played_levels(games, record)
    .filter(level => level is :free(_) or (level is :daily(date) and date < today))
    .sorted_by(level => rank(level, games))
    .reversed()
}

// A try that a restart has set aside is kept too.
fn played_levels(games: Games, record: Record) -> List<Level> {
  claim every level: Level { result.has(level) == has_progress(level, games, record) }

  won = record.stars.keys().filter(key => record.stars_at(key) > 0 and not games.kept.has(key))
  levels_named(games.kept.keys() + won)
}

fn levels_named(keys: [Text]) -> List<Level> {
  claim every level: Level { result.has(level) == keys.has(level.key()) }

  var named = List<Level>()
  for key in keys { named.push(Level.named(key) else continue) }

  named
}

// The list begins with the highest.
fn rank(level: Level, games: Games) -> (Int, Int, Int, Int) {
  match level {
    :daily(date) => (0, date.year, date.month, date.day)
    else => (1, games.play_order(level.key()), 0, 0)
  }
}

// Goes round from the code that was drawn to the first of its kind that isn't in the list.
pub fn first_unlisted(drawn: Code, games: Games, record: Record) -> Code? {
  claim if not has_progress(:free(drawn), games, record) { result == drawn }
  claim if result is some(code) {
    code.kind == drawn.kind and not has_progress(:free(code), games, record)
  } else {
    every serial: Serial { has_progress(:free(Code { ..drawn, serial }), games, record) }
  }

  for step in 0..last_serial {
    invariant every serial: Serial {
      if (serial - drawn.serial).floor_mod(last_serial) < step {
        has_progress(:free(Code { ..drawn, serial }), games, record)
      }
    }

    code = Code { ..drawn, serial: (drawn.serial - 1 + step) % last_serial + 1 }
    key = Level.free(code).key()
    if record.stars_at(key) == 0 and not games.kept.has(key) { return code }
  }

  none
}
