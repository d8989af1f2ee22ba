// Writes the user's text without its old padding, once `old_padding` has found where that leads.
// Its positions are those of the given program.
import ./assembly
import ./padding_survey { Survey }
import ./padding_syntax

pub fn write(survey: Survey) -> Text {
  var dropped_lines = Set<Size>(), dropped_labels = Set<Text>()
  for at in survey.listing.padding {
    index = survey.listing.line_of[at]
    dropped_lines.add(index)
    if index > 0 and padding_syntax.label_on(survey.listing.lines[index - 1]) is some(name) {
      dropped_lines.add(index - 1)
      dropped_labels.add(name)
    }
  }

  // A label of the user's that was on padding now belongs to the next own instruction, if there's
  // one.
  past_end = survey.listing.program.code.size
  var labels = Map<Text, Size>()
  for label, at in survey.listing.labels {
    if dropped_labels.has(label) { continue }
    labels[label] = if at < past_end { survey.next_own[at] else past_end } else { past_end }
  }

  var text = ""
  for index, line in retargeted_lines(survey, labels) {
    if not dropped_lines.has(index) { text.add("{line}\n") }
  }

  text
}

// Sends each jump into padding to where that led. If that has no label, its line gets one above it.
fn retargeted_lines(survey: Survey, labels: Map<Text, Size>) -> List<Text> {
  var lines = survey.listing.lines, names = assembly.names_of(labels), labels_made = 0
  for at in survey.own {
    :jump(_, target) = survey.listing.program.code[at] else continue
    (index, own) = (survey.listing.line_of[at], survey.destination(target))
    if labels.get(assembly.target_of(survey.listing.lines[index])) == own { continue }

    if not names.has(own) {
      names[own] = padding_syntax.new_label(labels, edit labels_made)
    }

    lines[index] = assembly.with_target(lines[index], names.get(own) else panic("it has one now"))
  }

  for own, name in names {
    if labels.has(name) { continue }
    edit line = lines[survey.listing.line_of[own]]
    line = "{name}:\n{line}"
  }

  lines
}
