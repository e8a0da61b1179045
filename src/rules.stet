// Decides what's released, and with which permissions. Nothing here touches the disk.
part rules_spec, rules_harms

import ./findings { Fault, FoundMarker }
import ./items { Item, Source, Special, result_path }
import ./links { Route, Target }
import ./markers { Marker }
import ./modes { Permissions }
import ./policy { Policy, Rule }

pub data Ruling { item: Item, decisions: List<Decision> }

pub data Decision { name: Text, verdict: Verdict }

// A name is withheld, or else released as one of the other cases.
pub type Verdict =
  | withheld(List<Reason>)
  | file(Permissions)
  | link(Route)
  | copied_link(Source, Permissions)
  | folder(Permissions)

pub type Reason =
  | marker_in_contents(FoundMarker)
  | fault(Fault)
  | marker_in_name(Marker)
  | linked_outside
  | still_open
  | set_id
  | special(Special)
  | not_a_result
  | unlisted
  | leads_outside
  | roundabout_link
  | target_not_released
  | target_too_broad(Permissions)
  | breaks_on_release
  | holds_nothing_released

// The reasons that hold for this name whatever kind of thing it is.
fn objections(policy: Policy, item: Item, name: Str) -> List<Reason> {
  claim result.is_empty()
    == (item.findings.markers.is_empty()
      and item.findings.fault is none
      and policy.markers.found_in_name(name).is_empty()
      and not item.is_linked_outside
      and not item.has_writer
      and result_path(name) is not none)

  claim not result.has(:unlisted)

  var reasons = item.findings.markers.map(found => Reason.marker_in_contents(found))
  if item.findings.fault is some(fault) { reasons.push(:fault(fault)) }
  reasons += policy.markers.found_in_name(name).map(marker => Reason.marker_in_name(marker))
  if item.is_linked_outside { reasons.push(:linked_outside) }
  if item.has_writer { reasons.push(:still_open) }
  if result_path(name) is none { reasons.push(:not_a_result) }
  reasons
}

// Hard links share one mode, so it has to suit all of their names.
fn shared_mode(policy: Policy, names: [Text]) -> Permissions {
  claim every name in names { is_allowed(policy, name, result) }

  var mode: Permissions = 0o777
  for name in names {
    if result_path(name) is some(path) and policy.mode_for(path) is some(allowed) {
      mode &= allowed
    }
  }

  mode
}

// A regular file in out/ that has passed every check, whether or not it's listed. Only such a
// file can be a link's target. `mode` suits all of its names.
data CleanFile { source: Source, mode: Permissions, is_released: Bool }

// What links and folders need to know of the earlier decisions, by paths in the release.
data Earlier { clean_files: Map<Text, CleanFile> = Map(), needed_folders: Set<Text> = Set() }

fn Earlier.add(edit self, policy: Policy, item: Item, mode: Permissions, decision: Decision) {
  claim every path, file in @clean_files {
    (old @clean_files).get(path) == file
      or (result_path(decision.name) == path
        and item.kind is :file
        and file.source == item.as_source(decision.name)
        and file.mode == mode
        and if file.is_released {
          decision.verdict is not :withheld(_)
        } else {
          is_clean_file(item)
        })
  }

  path = result_path(decision.name) else return
  is_released = decision.verdict is not :withheld(_)
  if item.kind is :file and (is_released or passes_checks(policy, item, decision.name)) {
    @clean_files[path] = CleanFile { source: item.as_source(decision.name), mode, is_released }
  }

  if not is_released { return }
  for at, byte in path.bytes {
    if byte == '/' { @needed_folders.add(path[..at]) }
  }
}

// Whether a regular file would be released under this name if a pattern listed it.
fn passes_checks(policy: Policy, file: Item, name: Str) -> Bool {
  objections(policy, file, name).is_empty() and not modes.is_set_id(file.mode)
}

// `mode` is what the item gets if it's a regular file.
fn verdict_for(
  policy: Policy,
  item: Item,
  name: Str,
  mode: Permissions,
  earlier: Earlier,
) -> Verdict {
  var reasons = objections(policy, item, name)
  path = result_path(name) else return :withheld(reasons)
  allowed: Permissions? = if item.kind is :folder {
    policy.folder_mode
  } else {
    policy.mode_for(path)
  }

  if allowed is none { reasons.push(:unlisted) }

  match item.kind {
    :file if modes.is_set_id(item.mode) => withhold(reasons, :set_id)
    :file => unless_withheld(reasons, :file(mode))
    :link(target) => link_verdict(policy, path, target, allowed, reasons, earlier)
    :folder if not earlier.needed_folders.has(path) => withhold(reasons, :holds_nothing_released)
    :folder => unless_withheld(reasons, :folder(policy.folder_mode))
    :special(kind) => withhold(reasons, :special(kind))
  }
}

// `allowed` is what the link's own rules give, and `reasons` are those already found against it.
fn link_verdict(
  policy: Policy,
  path: Str,
  target: Target,
  allowed: Permissions?,
  take reasons: List<Reason>,
  earlier: Earlier,
) -> Verdict {
  reading = links.read_target(target, links.depth_of(path))
  route = match reading {
    :inside(way) | :entering(way) => way
    :outside => return withhold(reasons, :leads_outside)
    :roundabout => return withhold(reasons, :roundabout_link)
    :folder_only => return withhold(reasons, :target_not_released)
  }

  file = earlier.clean_files.get(route.destination(path))
    else return withhold(reasons, :target_not_released)
  if policy.copies_links and allowed is some(own) {
    return unless_withheld(reasons, :copied_link(file.source, own & file.mode))
  }

  // Only a copy can do without a released target. An unlisted link is never copied, so it gets the
  // same reasons under either policy.
  if not file.is_released { return withhold(reasons, :target_not_released) }
  own = allowed else return :withheld(reasons)

  // What's left is a listed link that the policy keeps.
  if (file.mode & ~own) != 0 { return withhold(reasons, :target_too_broad(file.mode)) }
  if not reasons.is_empty() { return :withheld(reasons) }
  if reading is :entering(_) { :withheld([:breaks_on_release]) } else { :link(route) }
}

fn withhold(take reasons: List<Reason>, take last: Reason) -> Verdict {
  reasons.push(last)
  :withheld(reasons)
}

fn unless_withheld(take reasons: List<Reason>, take approval: Verdict) -> Verdict {
  if reasons.is_empty() { approval } else { :withheld(reasons) }
}

fn judge(policy: Policy, item: Item, mode: Permissions, earlier: Earlier) -> List<Decision> {
  proved require every name in item.names { is_allowed(policy, name, mode) }
  proved require every path, file in earlier.clean_files { result_path(file.source.name) == path }
  claim result.map(decision => decision.name) == item.names
  claim every decision in result { is_safe(policy, item, decision) }
  claim every decision in result {
    if decision.verdict is :link(route) and result_path(decision.name) is some(path) {
      earlier.clean_files.get(route.destination(path)) is some(reached)
        and reached.is_released
        and is_allowed(policy, decision.name, reached.mode)
    }
  }

  claim every decision in result {
    if decision.verdict is :copied_link(source, given) {
      any _, file in earlier.clean_files {
        file.source == source and modes.is_within(given, file.mode)
      }
    }
  }

  claim every decision in result {
    if item.kind is :file and decision.verdict is not :withheld(_) {
      decision.verdict == :file(mode)
    }
  }

  // If a missing pattern is the only reason that's given, nothing else is wrong with the file.
  claim every decision in result {
    if item.kind is :file and decision.verdict is :withheld([:unlisted]) { is_clean_file(item) }
  }

  item.names.map(name => Decision { name, verdict: verdict_for(policy, item, name, mode, earlier) })
}

// A link's verdict depends on its target's, and a folder's on those of all that it holds.
table turn(kind: items.Kind) -> Int {
  :file or :special(_) => 0
  :link(_)             => 1
  :folder              => 2
}

pub fn decide(policy: Policy, found: [Item]) -> List<Ruling> {
  // Each name of each item gets one decision, and it's a safe one.
  claim is_permutation(result.map(ruling => ruling.item), found)
  claim every ruling in result {
    ruling.decisions.map(decision => decision.name) == ruling.item.names
  }

  claim every ruling in result { ruling.is_safe(policy) }

  // A link that's released leads straight to a file that's released, with a mode that the link's
  // own rules allow.
  claim every ruling in result {
    every decision in ruling.decisions {
      if decision.verdict is :link(route) and result_path(decision.name) is some(path) {
        any mode: Permissions {
          releases_file(result, route.destination(path), mode)
            and is_allowed(policy, decision.name, mode)
        }
      }
    }
  }

  // A link is only ever copied from a file that passed its checks, and within that file's rules.
  claim every ruling in result {
    every decision in ruling.decisions {
      if decision.verdict is :copied_link(source, mode) { may_copy(policy, found, source, mode) }
    }
  }

  // Withholding everything would be safe, but useless.
  claim every ruling in result {
    every decision in ruling.decisions {
      if is_clean_result(policy, ruling.item, decision.name)
          and policy.markers.found_in_name(decision.name).is_empty() {
        decision.verdict is :file(_)
      }
    }
  }

  in_turn = found.sorted_by(item => turn(item.kind))
  var rulings = List<Ruling>(), earlier = Earlier {}
  for at, item in in_turn {
    invariant rulings.map(ruling => ruling.item) == in_turn[..at]
    invariant every path, file in earlier.clean_files {
      if file.is_released { releases_file(rulings, path, file.mode) }
    }

    invariant every path, file in earlier.clean_files {
      result_path(file.source.name) == path and may_copy(policy, found, file.source, file.mode)
    }

    shared = shared_mode(policy, item.names)
    decisions = judge(policy, item, shared, earlier)
    proof copies_are_allowed(policy, found, earlier, decisions)
    for decision in decisions { earlier.add(policy, item, shared, decision) }
    rulings.push(Ruling { item, decisions })
  }

  rulings
}
