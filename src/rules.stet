// Decides what's released, and with which permissions. Nothing here touches the disk.
import ./items { Item, Special, result_path }
import ./markers { Marker }
import ./modes { Permissions }
import ./policy { Policy }

pub data Ruling { item: Item, decisions: List<Decision> }

pub data Decision { name: Text, verdict: Verdict }

// A name is withheld, or else released as one of the other cases.
pub type Verdict = withheld(List<Reason>) | file(Permissions)

pub type Reason =
  | marker_in_contents(Marker)
  | marker_in_name(Marker)
  | linked_outside
  | still_open
  | set_id
  | special(Special)
  | not_a_result
  | unlisted

// What has to be true of every decision about an item.
pub spec fn is_safe(policy: Policy, item: Item, decision: Decision) -> Bool {
  if decision.verdict is :withheld(reasons) { return not reasons.is_empty() }
  path = result_path(decision.name) else return false
  item.markers.is_empty()
    and not item.is_linked_outside
    and not item.has_writer
    and match decision.verdict {
      :withheld(_) => true
      :file(mode) => item.kind is :file
        and (item.mode & 0o6000) == 0
        and is_listed(policy, path)
        and every name in item.names { is_allowed(policy, name, mode) }
    }
}

spec fn is_listed(policy: Policy, path: Str) -> Bool {
  any rule in policy.rules { rule.pattern.allows(path) }
}

// Whether `mode` is within every rule that applies to this name.
spec fn is_allowed(policy: Policy, name: Str, mode: Permissions) -> Bool {
  path = result_path(name) else return true
  every rule in policy.rules {
    if rule.pattern.allows(path) { modes.is_within(mode, rule.mode) }
  }
}

// The reasons that hold for this name whatever kind of thing it is.
fn objections(policy: Policy, item: Item, name: Str) -> List<Reason> {
  claim result.is_empty()
    == (item.markers.is_empty()
      and policy.markers.found_in(name).is_empty()
      and not item.is_linked_outside
      and not item.has_writer
      and result_path(name) is not none)

  var reasons = item.markers.map(marker => Reason.marker_in_contents(marker))
  reasons += policy.markers.found_in(name).map(marker => Reason.marker_in_name(marker))
  if item.is_linked_outside { reasons.push(:linked_outside) }
  if item.has_writer { reasons.push(:still_open) }
  if result_path(name) is none { reasons.push(:not_a_result) }
  reasons
}

// Hard links share one mode, so it has to suit all of their names.
fn shared_mode(policy: Policy, names: [Text]) -> Permissions {
  claim every name in names { is_allowed(policy, name, result) }

  var mode: Permissions = 0o777
  for name in names {
    if result_path(name) is some(path) and policy.mode_for(path) is some(allowed) {
      mode &= allowed
    }
  }

  mode
}

fn verdict_for(policy: Policy, item: Item, name: Str, mode: Permissions) -> Verdict {
  var reasons = objections(policy, item, name)
  path = result_path(name) else return :withheld(reasons)
  if policy.mode_for(path) is none { reasons.push(:unlisted) }

  match item.kind {
    :file => {
      if modes.is_set_id(item.mode) { reasons.push(:set_id) }
      if reasons.is_empty() { return :file(mode) }
    }
    :link(_) | :folder => reasons.push(:not_a_result)
    :special(kind) => reasons.push(:special(kind))
  }

  :withheld(reasons)
}

fn judge(policy: Policy, item: Item) -> List<Decision> {
  claim result.map(decision => decision.name) == item.names
  claim every decision in result { is_safe(policy, item, decision) }

  mode = shared_mode(policy, item.names)
  item.names.map(name => Decision { name, verdict: verdict_for(policy, item, name, mode) })
}

pub fn decide(policy: Policy, found: [Item]) -> List<Ruling> {
  found.map(item => Ruling { item, decisions: judge(policy, item) })
}
