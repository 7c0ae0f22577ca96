// What contract managers describe before they enter a contract.
import json { Json }

const code_bytes = ascii_set("abcdefghijklmnopqrstuvwxyz0123456789-_")

// An id that a manager chooses, such as "st-marys". It has no capitals, so it has one spelling.
pub type Code = Text where is_code(it), "must be 1 to 64 of a-z, 0-9, - and _"

fn is_code(text: Str) -> Bool {
  1 <= text.size <= 64 and text.bytes.all(b => code_bytes.has(b))
}

pub type Name = Text where 1 <= it.size <= 200

pub data Hospital is Json { name: Name }
