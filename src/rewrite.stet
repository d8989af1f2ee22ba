// Writes the padding into the user's text.
import ./assembly { Listing }
import ./landing { Arrival, Ladder, Landing }
import ./padding_syntax
import ./places { Places }
import ./processor { Instruction }
import ./value_check { Origin }
import ./delay

// The padding in front of the instruction at `at`.
pub data Patch { at: Size, arrivals: List<Arrival>, landing: Landing, spare: Places }

// The label of each rung that a jump leads to, by the wait that's left there.
type RungLabels = Map<Int, Text>

pub data Rewritten { text: Text, origins: List<Origin> }

type Writer {
  listing: read Listing,
  names: Map<Size, Text>,  // The label that padding has to use for an instruction, if it matters.
  text: Text = "",
  origins: List<Origin> = [],
  labels_made: Int = 0,
}

const heading = "; evenpath: every route from .start to .end takes "

pub fn apply(listing: Listing, patches: [Patch], delay_cycles: Int) -> Rewritten {
  // Once a jump leads into padding, its own label is lost. With `.delay`, the next run has to write
  // the same text without knowing it.
  names = if listing.delay is none { Map<Size, Text>() } else { assembly.names_of(listing.labels) }
  var writer = Writer { listing, names }
  writer.text.add("{heading}{delay_cycles.with_noun("cycle", "cycles")}")
  if listing.delay?.time is some(time) { writer.text.add(" ({time})") }
  writer.text.add("\n")

  var lines = listing.lines, labels = List<RungLabels>(), patch_before = Map<Size, Size>()
  for index, patch in patches {
    labels.push(writer.label_rungs(patch))
    for arrival in patch.arrivals {
      if arrival.edge.is_taken and arrival.wait > 0 {
        edit line = lines[listing.line_of[arrival.edge.from]]
        line = assembly.with_target(line, label_at(labels[index], arrival.wait))
      }
    }

    if not patch.landing.near.rungs.is_empty() { patch_before[patch.at] = index }
  }

  // Padding goes at the top, or straight after the instruction before, so the labels and marks stay
  // with their own.
  if patch_before.get(0) is some(index) { writer.add_near_ladder(patches[index], labels[index]) }

  var at = 0
  for number, line in lines {
    if not line.starts_with(heading) { writer.text.add("{line}\n") }
    if listing.line_of.get(at) != number { continue }

    writer.origins.push(Origin { at, is_padding: false })
    at += 1
    if patch_before.get(at) is some(index) { writer.add_near_ladder(patches[index], labels[index]) }
  }

  // Nothing falls into these, since a program ends with ret or jmp.
  for index, patch in patches {
    if patch.landing.far.rungs.is_empty() { continue }
    writer.add_ladder(patch, patch.landing.far, labels[index])
    writer.add_padding(
      patch,
      :jump(:always, patch.at),
      label_at(labels[index], patch.landing.rejoin),
    )
  }

  Rewritten { text: writer.text, origins: writer.origins }
}

fn label_at(labels: RungLabels, wait: Int) -> Str {
  labels.get(wait) else panic("every rung that a jump leads to has a label")
}

fn Writer.label_rungs(edit self, patch: Patch) -> RungLabels {
  var labels = RungLabels()
  if patch.landing.rejoin > 0 { labels[patch.landing.rejoin] = @new_label() }
  for arrival in patch.arrivals {
    if not arrival.edge.is_taken { continue }
    labels[0] = @names.get(patch.at)
      else assembly.target_of(@listing.lines[@listing.line_of[arrival.edge.from]])
    if not labels.has(arrival.wait) { labels[arrival.wait] = @new_label() }
  }

  labels
}

fn Writer.new_label(edit self) -> Text {
  padding_syntax.new_label(@listing.labels, edit @labels_made)
}

fn Writer.add_near_ladder(edit self, patch: Patch, labels: RungLabels) {
  if patch.landing.has_bypass {
    @add_padding(patch, :jump(:always, patch.at), label_at(labels, 0))
  }

  @add_ladder(patch, patch.landing.near, labels)
}

fn Writer.add_ladder(edit self, patch: Patch, ladder: Ladder, labels: RungLabels) {
  for rung, wait in ladder.rungs {
    if labels.get(wait) is some(label) { @text.add("{label}:\n") }
    code = delay.generate(ladder.step(rung), patch.spare)
    heads = Set.of(code.filter_map(instruction => {
      if instruction is :jump(_, head) { head } else { none }
    }))

    // A delay's loops come one after another, so each jump goes back to the latest head.
    var head_label = ""
    for position, instruction in code {
      if heads.has(position) {
        head_label = @new_label()
        @text.add("{head_label}:\n")
      }

      @add_padding(patch, instruction, head_label)
    }
  }
}

fn Writer.add_padding(edit self, patch: Patch, instruction: Instruction, label: Str) {
  @origins.push(Origin { at: patch.at, is_padding: true })
  @text.add("{padding_syntax.line(assembly.format(instruction, label))}\n")
}
