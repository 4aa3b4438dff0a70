// The list of things to open: the well temperaments, and then the sheets in the folder.
import ./sheet_file { Listed }
import ./temperament { Preset }

pub type Choice = start(Preset) | sheet(Listed)

pub type Picker { pub readonly choices: List<Choice>, pub readonly selected: Size }
  where selected < choices.size

pub fn Picker.new(sheets: [Listed]) -> Picker {
  var choices: List<Choice> = [
    :start(:werckmeister),
    :start(:kirnberger),
    :start(:vallotti),
    :start(:young),
  ]
  for sheet in sheets { choices.push(:sheet(sheet)) }
  Picker { choices, selected: 0 }
}

pub fn Picker.choice(self) -> Choice { @choices[@selected] }

// The selected sheet has been read again, and may have changed since it was listed.
pub fn Picker.update_selected(edit self, sheet: Listed) { @choices[@selected] = :sheet(sheet) }

// Goes around, as the circle of fifths does.
pub fn Picker.move_selection(edit self, count: Int) {
  @selected = (@selected + count).floor_mod(@choices.size)
}
