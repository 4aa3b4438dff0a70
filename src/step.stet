// How much one key press narrows or widens a fifth.
import ./commas { Commas, parts_per_comma }

// The fractions that the historical temperaments use, from the coarsest to the finest.
const divisors = [2, 3, 4, 5, 6, 7, 8, 12, 24]

table Comma   | title: Str {
  pythagorean | "Pythagorean comma (P)"
  syntonic    | "syntonic comma (S)"
}

pub type Step { comma: Comma, fineness: Size } where fineness < divisors.size

// A twelfth of a Pythagorean comma, by which equal temperament narrows each fifth.
pub fn Step.new() -> Step { Step { comma: :pythagorean, fineness: 7 } }

pub fn Step.make_finer(edit self) {
  if @fineness + 1 < divisors.size { @fineness += 1 }
}

pub fn Step.make_coarser(edit self) {
  if @fineness > 0 { @fineness -= 1 }
}

pub fn Step.switch_comma(edit self) {
  @comma = match @comma {
    :pythagorean => :syntonic
    :syntonic => :pythagorean
  }
}

pub fn Step.amount(self) -> Commas {
  // So a key never does nothing, or the opposite of what it says.
  claim result.height() > 0

  parts = parts_per_comma / divisors[@fineness]
  match @comma {
    :pythagorean => Commas { pythagorean: parts }
    :syntonic => Commas { syntonic: parts }
  }
}

pub fn Step.title(self) -> Text { "1/{divisors[@fineness]} {@comma.title}" }

expect divisors.all(divisor => parts_per_comma % divisor == 0)
expect Step.new().title() == "1/12 Pythagorean comma (P)"
