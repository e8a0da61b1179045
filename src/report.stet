// Explains every decision, with a line for each name.
import json { quote }
import ./findings { FaultKind }
import ./items { Item, Kind }
import ./modes { octal }
import ./rules { Decision, Reason, Ruling }

type Outcome = released | repaired | withheld

data Line { name: Text, outcome: Outcome, text: Text }

pub type Report { lines: List<Line>, warnings: List<Text> = [] }

spec fn tells_of(line: Line, decision: Decision) -> Bool {
  line.name == decision.name and (line.outcome is :withheld) == (decision.verdict is :withheld(_))
}

spec fn is_covered(lines: [Line], given: [Item], item: Item, decision: Decision) -> Bool {
  was_given(given, item, decision.name) or any line in lines { tells_of(line, decision) }
}

// Whether this name was there before the run, as a folder or with the same contents and mode.
spec fn was_given(given: [Item], item: Item, name: Text) -> Bool {
  any before in given {
    before.names.has(name)
      and if before.kind is :folder {
        item.kind is :folder
      } else {
        before.checksum == item.checksum and before.stamp == item.stamp and before.mode == item.mode
      }
  }
}

// `given` is what the working folder held before the run. What's still as it was isn't listed.
pub fn Report.new(rulings: [Ruling], given: [Item]) -> Report {
  claim every ruling in rulings {
    every decision in ruling.decisions { is_covered(result.lines, given, ruling.item, decision) }
  }

  claim every line in result.lines {
    any ruling in rulings {
      any decision in ruling.decisions { tells_of(line, decision) }
    }
  }

  given_by_name = Map.of(given, item => (copy item.names[0], copy item))
  var lines = List<Line>()
  prove every name, item in given_by_name { given.has(item) and item.names.has(name) }
  for ruling in rulings {
    for at, decision in ruling.decisions {
      invariant every other in ruling.decisions[..at] {
        is_covered(lines, given, ruling.item, other)
      }

      if given_by_name.get(decision.name) is some(before) and is_untouched(before, ruling.item) {
        continue
      }

      lines.push(line_for(ruling.item, decision))
    }
  }

  lines.sort_by(line => line.name[..])
  Report { lines }
}

fn is_untouched(before: Item, after: Item) -> Bool {
  if before.kind is :folder { return after.kind is :folder }
  before.stamp == after.stamp
    and before.checksum == after.checksum
    and before.mode == after.mode
    and not after.is_linked_outside
}

pub fn Report.warn(edit self, warnings: [Text]) { @warnings.extend(warnings) }

pub fn Report.has_withheld(self) -> Bool {
  claim result == any line in @lines { line.outcome is :withheld }

  @count(:withheld) > 0
}

fn Report.count(self, outcome: Outcome) -> Int { @lines.count(line => line.outcome == outcome) }

pub fn Report.text_lines(self) -> List<Text> {
  totals = Outcome.all.map(outcome => "{@count(outcome)} {outcome.name}").join(", ")
  @lines.map(line => copy line.text) + @warnings.map(warning => "warning: {warning}") + [totals]
}

fn line_for(item: Item, decision: Decision) -> Line {
  (outcome, why) = match decision.verdict {
    :withheld(reasons) => (Outcome.withheld, reasons.map(explain).join("; "))
    :link(route) => (Outcome.released, "it leads to the released file {quote(route.target())}")
    :copied_link(source, mode) => (
      Outcome.released,
      "it's released as a copy of {quote(source.name)}, with the policy's mode {octal(mode)}",
    )
    :file(mode) => explain_release("it's listed and has no marker", item.mode, mode)
    :folder(mode) => explain_release("it holds released results", item.mode, mode)
  }

  var text =
    "{outcome.name} {kind_name(item.kind).pad_end(6)} {octal(item.mode)} {quote(decision.name)}"
  if decision.name != item.names[0] { text += " (hard link to {quote(item.names[0])})" }
  Line { name: decision.name, outcome, text: "{text}: {why}" }
}

fn explain_release(why: Str, found: u16, allowed: u16) -> (Outcome, Text) {
  if (found & ~allowed) == 0 {
    (:released, "{why}, so it gets the policy's mode {octal(allowed)}")
  } else {
    (:repaired, "{why}, but its mode was too broad, and is now {octal(allowed)}")
  }
}

fn explain(reason: Reason) -> Text {
  match reason {
    :marker_in_contents(found) =>
      "it contains the marker {quote(found.marker)}" + entry_note(found.entry)
    :fault(fault) => explain_fault(fault.kind) + entry_note(fault.entry)
    :marker_in_name(marker) => "its path has the marker {quote(marker)}"
    :linked_outside => "it has a hard link outside the working folder, so it wasn't opened"
    :still_open => "another process still has it open for writing"
    :set_id => "it's set-user-ID or set-group-ID"
    :special(kind) => "a {kind.name} is never released"
    :not_a_result => "it isn't in out/"
    :unlisted => "no pattern in the policy matches it"
    :leads_outside => "it leads outside out/"
    :roundabout_link => "its target has .. after a name, so it may lead outside out/"
    :target_not_released => "it doesn't lead straight to a released file"
    :target_too_broad(mode) => "its target's mode {octal(mode)} is broader than its own rules allow"
    :breaks_on_release => "it wouldn't lead to its target after the release"
    :holds_nothing_released => "nothing in it is released"
  }
}

// Says which entry of an archive to look in, if there's one.
fn entry_note(entry: Text?) -> Text {
  if entry is some(name) { " (entry {quote(name)})" } else { "" }
}

fn explain_fault(kind: FaultKind) -> Text {
  match kind {
    :damaged => "it's damaged"
    :encrypted => "it's encrypted"
    :unsupported_compression => "it uses unsupported compression"
    :unsafe_to_unpack => "it's unsafe to unpack"
    :nested_too_deeply => "it's nested too deeply"
    :too_large(limit) => "it unpacks to more than {limit} bytes"
  }
}

fn kind_name(kind: Kind) -> Text {
  match kind {
    :file => "file"
    :folder => "folder"
    :link(_) => "link"
    :special(special) => special.name
  }
}
