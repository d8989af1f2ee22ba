// What padding looks like in the text, both to write it and to know it again:
//
//     pad1:
//             djnz r7, pad1           ; padding

const comment = " padding"  // All that follows the `;`.
const label_stem = "pad"

pub fn line(statement: Str) -> Text { "        {statement.pad_end(23)} ;{comment}" }

// Takes the parts of an instruction's line before and after its `;`.
pub fn is_padding(code: Str, its_comment: Str?) -> Bool {
  not code.has(':') and its_comment?.trim_end() == comment
}

// Returns the next of `pad1`, `pad2` and so on that isn't taken. `count` is the last number tried.
pub fn new_label(taken: Map<Text, Size>, edit count: Int) -> Text {
  loop {
    count += 1
    label = "{label_stem}{count}"
    if not taken.has(label) { return label }
  }
}

// Returns the name if the line has just a label such as `pad1:`.
pub fn label_on(text: Str) -> Str? {
  name = (try text.trim().strip_suffix(":")).trim_end()
  digits = try name.strip_prefix(label_stem)
  if not digits.is_empty() and digits.bytes.all(byte => byte.is_digit()) { name } else { none }
}
