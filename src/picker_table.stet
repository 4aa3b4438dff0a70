// Draws the list of things to open.
import unicode
import extra/term_ui as ui
import extra/tui { Style }
import ./picker { Choice, Picker }

data Cells { number: Text = "", name: Text, pitch: Text = "", style: Style = Style {} }

fn cells(choice: Choice) -> Cells {
  match choice {
    :start(preset) => Cells { name: preset.title }
    :sheet(sheet) => match sheet.tuning {
      some(tuning) => Cells {
        number: sheet.number,
        name: tuning.title(),
        pitch: tuning.reference.text(),
      }
      none => Cells { number: sheet.number, name: "can't be opened", style: Style { color: :red } }
    }
  }
}

// Enough for everyday values, so that the columns hold still as the list scrolls.
const min_number_width = 4
const usual_name_width = 30

// A name is cut short to make room for the pitch, but no further than this.
const min_name_width = 16

// The rows scroll with the selection.
pub fn show(picker: Picker) {
  ui.with_size((width, height) => {
    count = picker.choices.size
    shown = min(height, count)
    first = (picker.selected - shown / 2).clamp(0, count - shown)
    for at in first..first + shown {
      Cells { number, name, pitch, style } = cells(picker.choices[at])
      pointer = if at == picker.selected { ">" } else { " " }
      (left, right) = ("{pointer} {number.pad_start(min_number_width)}  ", "  {pitch}")
      room = max(width - left.size - right.size, min_name_width)
      name_width = min(max(tui.display_width(name), usual_name_width), room)
      line = left + unicode.fit(name, name_width) + right
      ui.label(line.trim_end(), Style { ..style, reverse: at == picker.selected })
    }
  })
}
