// What a record's field can hold.
import json
import sha256
import time

pub type Kind = text | number | boolean | date

// Numbers are exact, so that they suit money, and so that 1.5 and 1.50 are the same value.
pub type Number = Decimal(4)

pub type Value = text(Text) | number(Number) | boolean(Bool) | date(time.Date)

const max_text_bytes = 10_000

// Returns none unless `sent` is a value of that kind.
pub fn read_value(kind: Kind, sent: json.Tree) -> Value? {
  match (kind, sent) {
    (:text, :text(text)) if text.size <= max_text_bytes => :text(text)
    (:number, :number(number)) => :number(try Number.read(number.source))
    (:boolean, :bool(flag)) => :boolean(flag)
    (:date, :text(text)) => :date(try time.Date.read(text))
    else => none
  }
}

pub fn Value.kind(self) -> Kind {
  match self {
    :text(_) => :text
    :number(_) => :number
    :boolean(_) => :boolean
    :date(_) => :date
  }
}

pub fn Value.to_json(self) -> json.Tree {
  match self {
    :text(text) => :text(text)
    :number(number) => {
      digits = number.text().without_trailing_zeros()
      :number(json.Number.of(digits) else panic("a decimal's text is a JSON number"))
    }
    :boolean(flag) => :bool(flag)
    :date(date) => :text("{date}")
  }
}

// Stands for the value in an index, so that a long text isn't kept twice.
pub fn Value.digest(self) -> [u8; 32] { sha256.sha256(@to_json().json()) }
