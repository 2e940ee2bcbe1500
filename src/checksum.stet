// How a magazine works out the check value that it prints beside a line.

pub table Sum | title: Str {
  simple      | "simple sum"
  weighted    | "weighted sum"
}

// A check value is small: it fits in two bytes.
pub const max_modulus = 65_536
pub type Modulus = Int where 2 <= it <= max_modulus

// `is_capitals_only` says that the machine had no small letters. It has no effect on a check value.
pub data Scheme {
  sum: Sum = :simple,
  modulus: Modulus = 256,
  counts_spaces: Bool = false,
  is_capitals_only: Bool = false,
}

// The same sum, with "Capitals only" clear.
pub fn Scheme.with_small_letters(self) -> Scheme { Scheme { ..self, is_capitals_only: false } }

pub fn Scheme.describe(self) -> Text {
  spaces = if @counts_spaces { "counting" } else { "ignoring" }
  capitals = if @is_capitals_only { ", capitals only" } else { "" }
  "{@sum.title} modulo {@modulus}, {spaces} spaces{capitals}"
}

// The check value as README.md defines it, for claims.
pub spec fn defined_value(scheme: Scheme, chars: [Char]) -> Int {
  total(scheme.sum, counted(scheme, chars)) % scheme.modulus
}

spec fn counted(scheme: Scheme, chars: [Char]) -> [Char] {
  chars.filter(char => scheme.counts_spaces or char != ' ')
}

spec fn total(sum: Sum, chars: [Char]) -> Int {
  claim result >= 0

  last = chars.last() else return 0
  total(sum, chars[..chars.size - 1]) + Int(last) * (if sum is :weighted { chars.size } else { 1 })
}

pub fn Scheme.value(self, chars: [Char]) -> Int {
  claim result == defined_value(self, chars)

  var subtotal: i128 = 0, position = 0
  for at, char in chars {
    invariant position == counted(self, chars[..at]).size
    invariant subtotal == total(@sum, counted(self, chars[..at]))

    if char == ' ' and not @counts_spaces { continue }
    position += 1
    weight = match @sum {
      :simple => 1
      :weighted => position
    }

    subtotal += Int(char) * weight
  }

  Int(subtotal % @modulus)
}
