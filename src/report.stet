// Explains every decision, with a line for each name.
import json { quote }
import ./items { Item, Kind }
import ./rules { Decision, Reason, Ruling }

type Outcome = released | repaired | withheld

data Line { name: Text, outcome: Outcome, text: Text }

pub type Report { lines: List<Line>, warnings: List<Text> = [] }

// `given` is what the working folder held before the run. What's still as it was isn't listed.
pub fn Report.new(rulings: [Ruling], given: [Item]) -> Report {
  given_by_name = Map.of(given, item => (copy item.names[0], copy item))
  var lines = List<Line>()
  for ruling in rulings {
    for decision in ruling.decisions {
      if given_by_name.get(decision.name) is some(before) and is_untouched(before, ruling.item) {
        continue
      }

      lines.push(line_for(ruling.item, decision))
    }
  }

  lines.sort_by(line => line.name[..])
  Report { lines }
}

fn is_untouched(before: Item, after: Item) -> Bool {
  if before.kind is :folder { return after.kind is :folder }
  before.stamp == after.stamp
    and before.checksum == after.checksum
    and before.mode == after.mode
    and not after.is_linked_outside
}

pub fn Report.warn(edit self, warnings: [Text]) { @warnings.extend(warnings) }

pub fn Report.has_withheld(self) -> Bool { @count(:withheld) > 0 }

fn Report.count(self, outcome: Outcome) -> Int { @lines.count(line => line.outcome == outcome) }

pub fn Report.text_lines(self) -> List<Text> {
  totals = Outcome.all.map(outcome => "{@count(outcome)} {outcome.name}").join(", ")
  @lines.map(line => copy line.text) + @warnings.map(warning => "warning: {warning}") + [totals]
}

fn line_for(item: Item, decision: Decision) -> Line {
  (outcome, why) = match decision.verdict {
    :withheld(reasons) => (Outcome.withheld, reasons.map(explain).join("; "))
    :link(route) => (Outcome.released, "it leads to the released file {quote(route.target())}")
    :file(mode) => explain_release("it's listed and has no marker", item.mode, mode)
    :folder(mode) => explain_release("it holds released results", item.mode, mode)
  }

  var text =
    "{outcome.name} {kind_name(item.kind).pad_end(6)} {octal(item.mode)} {quote(decision.name)}"
  if decision.name != item.names[0] { text += " (hard link to {quote(item.names[0])})" }
  Line { name: decision.name, outcome, text: "{text}: {why}" }
}

fn explain_release(why: Str, found: u16, allowed: u16) -> (Outcome, Text) {
  if (found & ~allowed) == 0 {
    (:released, "{why}, so it gets the policy's mode {octal(allowed)}")
  } else {
    (:repaired, "{why}, but its mode was too broad, and is now {octal(allowed)}")
  }
}

fn explain(reason: Reason) -> Text {
  match reason {
    :marker_in_contents(marker) => "it contains the marker {quote(marker)}"
    :marker_in_name(marker) => "its path has the marker {quote(marker)}"
    :linked_outside => "it has a hard link outside the working folder, so it wasn't opened"
    :still_open => "another process still has it open for writing"
    :set_id => "it's set-user-ID or set-group-ID"
    :special(kind) => "a {kind.name} is never released"
    :not_a_result => "it isn't in out/"
    :unlisted => "no pattern in the policy matches it"
    :leads_outside => "it leads outside out/"
    :roundabout_link => "its target has .. after a name, so it may lead outside out/"
    :target_not_released => "it doesn't lead straight to a released file"
    :holds_nothing_released => "nothing in it is released"
  }
}

fn kind_name(kind: Kind) -> Text {
  match kind {
    :file => "file"
    :folder => "folder"
    :link(_) => "link"
    :special(special) => special.name
  }
}

fn octal(mode: u16) -> Text { Int(mode).to_radix(8, 4) }
