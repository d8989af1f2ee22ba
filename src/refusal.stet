// Why a well-formed program can't be timed or balanced.

pub table Reason      | message: Str {
  start_unreachable   | "the .start mark can't be reached from the first instruction"
  end_unreachable     | "no route leads from .start to .end"
  start_in_loop       | "loop of unknown length: a route comes back to .start before it reaches .end"
  loop_not_counted    | "loop of unknown length: it doesn't end with a djnz that jumps back"
  loop_left_early     | "loop of unknown length: it can be left here, before its count runs out"
  loop_entered_late   | "loop of unknown length: it can be entered in the middle from here"
  counter_changed     | "loop of unknown length: this changes its counter"
  count_unknown       | "loop of unknown length: its counter doesn't start as one constant from a mov"
  too_slow            | "a route takes more than 100,000,000,000,000 cycles"
  lap_too_slow        | "another lap of this loop would take more than 100,000,000,000,000 cycles"
  no_room             | "the padding doesn't fit in 64 KiB, and needs most room here (.scratch may help)"
  padding_has_access  | "old padding can't be taken out: this touches memory or a port"
  padding_is_used     | "old padding can't be taken out: this changes a value that's in use"
  padding_steers      | "old padding can't be taken out: this decides where your code goes next"
  padding_is_marked   | "old padding can't be taken out: its mark can't pass to the next instruction"
  padding_may_not_end | "old padding can't be taken out: this loop may never end"
}

// `at` is the instruction to blame.
pub data Refusal { reason: Reason, at: Size }
