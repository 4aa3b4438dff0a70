// The screen's colors. The distance from pure is also drawn as a bar, for terminals that have none.
import extra/tui { Color, Style }
import ./commas { Commas }

pub const done_style = Style { color: :green }
pub const refusal_style = Style { color: :red, bold: true }

// Each grade goes up to so many cents from pure. The ear forgives a third much more than a fifth.
// The limits fall just above familiar sizes: equal and meantone fifths, and equal and Pythagorean
// thirds.
table Grade | fifth_cents: F64 | third_cents: F64 | color: Color {
  pure      | 0.5              | 2.5              | :numbered(38)
  sweet     | 2.5              | 8.5              | :numbered(34)
  tempered  | 6.0              | 14.5             | :numbered(178)
  harsh     | 12.0             | 22.5             | :numbered(202)
  wolf      | F64.infinity()   | F64.infinity()   | :numbered(197)
}

// A little more than meantone's worst thirds.
const full_bar_cents = 42.0

const partial_blocks = ["", "▏", "▎", "▍", "▌", "▋", "▊", "▉"]

pub fn fifth_style(error: Commas) -> Style { style_for(error, grade => grade.fifth_cents) }

pub fn third_style(error: Commas) -> Style { style_for(error, grade => grade.third_cents) }

fn style_for(error: Commas, limit: fn(Grade) -> F64) -> Style {
  grade = Grade.all.first_where(each => error.cents().abs() <= limit(each))
    else panic("the last grade has no limit")
  Style { color: grade.color, bold: grade == :wolf }
}

// A bar of at most `width` cells. One that's off the scale ends in an arrow.
pub fn third_bar(error: Commas, width: Size) -> Text {
  require width > 0

  share = error.cents().abs() / full_bar_cents
  if share > 1.0 { return "█".repeat(width - 1) + "»" }
  eighths = (share * F64(width * 8)).round().to_int() else panic("the share is at most 1")
  "█".repeat(eighths / 8) + partial_blocks[eighths % 8]
}

test "pure, equal, Pythagorean and wolf thirds all have different colors" {
  thirds = [
    Commas {},
    Commas { syntonic: 840, pythagorean: -280 },
    Commas { syntonic: 840 },
    Commas { syntonic: 2520, pythagorean: -840 },
  ]
  expect thirds.map(third => third_style(third).color)
    == [Grade.pure.color, Grade.tempered.color, Grade.harsh.color, Grade.wolf.color]
  expect thirds.all(third => third_style(third.negated()) == third_style(third))
}

test third_bar {
  Commas {}, 6                 => ""
  Commas { syntonic: 840 }, 6  => "███▏"
  Commas { syntonic: -840 }, 6 => "███▏"
  Commas { syntonic: 8400 }, 6 => "█████»"
}
