// The kinds of free bubble, and the codes that name them.
import json { Json }
import unicode

pub table BubbleSize | letter: Str | label: Str | columns: Size | rows: Size {
  small              | "S"         | "Small"    | 8             | 4
  medium             | "M"         | "Medium"   | 10            | 5
  large              | "L"         | "Large"    | 12            | 5
}

pub table Difficulty | letter: Str | label: Str | spare_moves: Size {
  gentle             | "G"         | "Gentle"   | 3
  tricky             | "T"         | "Tricky"   | 1
  fiendish           | "F"         | "Fiendish" | 0
}

BubbleSize is Json
Difficulty is Json

pub type Colors = Int where 3 <= it <= 5

// A player's choices begin as these defaults.
pub data Kind { size: BubbleSize = :medium, colors: Colors = 4, difficulty: Difficulty = :tricky }
Kind is Json

pub const last_serial = 999_999

pub type Serial = Int where 1 <= it <= last_serial
pub data Code { kind: Kind, serial: Serial }

pub fn Code.text(self) -> Text {
  "{@kind.size.letter}{@kind.colors}{@kind.difficulty.letter}-{@serial}"
}

// Reads a code that's spelled just as `text` spells it, so that no bubble is saved under two names.
pub fn Code.parse(text: Str) -> Code? {
  claim if result is some(code) { code.text() == text }

  (letters, digits) = text.cut('-')
  if letters.size != 3 { return none }
  kind = Kind {
    size: try BubbleSize.all.first_where(size => letters.starts_with(size.letter)),
    colors: try Colors.of(try letters[1].to_digit(10)),
    difficulty: try Difficulty.all.first_where(difficulty => letters.ends_with(difficulty.letter)),
  }

  code = Code { kind, serial: try Serial.of(try digits?.to_int()) }
  if code.text() == text { code } else { none }
}

pub proof fn every_code_reads_back(code: Code) { claim Code.parse(code.text()) == code }

// What a person types or pastes may be in either case, and have spaces around it.
pub fn tidied(typed: Str) -> Text { unicode.trim(typed).upper_ascii() }
