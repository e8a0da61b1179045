// Decides what's released, and with which permissions. Nothing here touches the disk.
part rules_spec, rules_harms

import ./findings { Fault, FoundMarker }
import ./items { Item, Source, Special, result_path }
import ./links { Route }
import ./markers { Marker }
import ./modes { Permissions }
import ./policy { Policy, Rule }

pub data Ruling { item: Item, decisions: List<Decision> }

pub data Decision { name: Text, verdict: Verdict }

// A name is withheld, or else released as one of the other cases.
pub type Verdict =
  | withheld(List<Reason>)
  | file(Permissions)
  | link(Route)
  | copied_link(Source, Permissions)
  | folder(Permissions)

pub type Reason =
  | marker_in_contents(FoundMarker)
  | fault(Fault)
  | marker_in_name(Marker)
  | linked_outside
  | still_open
  | set_id
  | special(Special)
  | not_a_result
  | unlisted
  | leads_outside
  | roundabout_link
  | target_not_released
  | target_too_broad(Permissions)
  | breaks_on_release
  | holds_nothing_released

// The reasons that hold for this name whatever kind of thing it is.
fn objections(policy: Policy, item: Item, name: Str) -> List<Reason> {
  claim result.is_empty()
    == (item.findings.markers.is_empty()
      and item.findings.fault is none
      and policy.markers.found_in_name(name).is_empty()
      and not item.is_linked_outside
      and not item.has_writer
      and result_path(name) is not none)

  claim not result.has(:unlisted)

  var reasons = item.findings.markers.map(found => Reason.marker_in_contents(found))
  if item.findings.fault is some(fault) { reasons.push(:fault(fault)) }
  reasons += policy.markers.found_in_name(name).map(marker => Reason.marker_in_name(marker))
  if item.is_linked_outside { reasons.push(:linked_outside) }
  if item.has_writer { reasons.push(:still_open) }
  if result_path(name) is none { reasons.push(:not_a_result) }
  reasons
}

// Hard links share one mode, so it has to suit all of their names.
fn shared_mode(policy: Policy, names: [Text]) -> Permissions {
  claim every name in names { is_allowed(policy, name, result) }

  var mode: Permissions = 0o777
  for name in names {
    if result_path(name) is some(path) and policy.mode_for(path) is some(allowed) {
      mode &= allowed
    }
  }

  mode
}

// The modes of the files that have been released so far, and the folders that the release needs, by
// their paths.
data Released { files: Map<Text, Permissions> = Map(), folders: Set<Text> = Set() }

fn Released.add(edit self, decision: Decision) {
  claim every path, mode in @files {
    (old @files).get(path) == mode
      or (is_file_at(decision, path) and decision.verdict == :file(mode))
  }

  if decision.verdict is :withheld(_) { return }
  path = result_path(decision.name) else panic("only results are released")
  if decision.verdict is :file(mode) { @files[path] = mode }
  for at, byte in path.bytes {
    if byte == '/' { @folders.add(path[..at]) }
  }
}

// A file that a link may be released as a copy of, and the mode that suits all of its names.
data Original { source: Source, mode: Permissions }

// Those files, by their paths.
type Originals = Map<Text, Original>

// A link's target needs no rule of its own, but it has to pass every other check.
fn add_original(edit originals: Originals, item: Item, mode: Permissions, decision: Decision) {
  if item.kind is :file and decision.verdict is :file(_) | :withheld([:unlisted]) {
    path = result_path(decision.name) else panic("only results are matched with the rules")
    originals[path] = Original { source: item.as_source(decision.name), mode }
  }
}

fn verdict_for(
  policy: Policy,
  item: Item,
  name: Str,
  mode: Permissions,
  released: Released,
  originals: Originals,
) -> Verdict {
  var reasons = objections(policy, item, name)
  path = result_path(name) else return :withheld(reasons)
  if item.kind is not :folder and policy.mode_for(path) is none { reasons.push(:unlisted) }

  match item.kind {
    :file => {
      if modes.is_set_id(item.mode) { reasons.push(:set_id) }
      if reasons.is_empty() { return :file(mode) }
    }
    :link(target) => {
      reading = links.read_target(target, links.depth_of(path))
      match reading {
        :inside(route) | :entering(route)
            if policy.copies_links and policy.mode_for(path) is some(allowed) => {
          if originals.get(route.destination(path)) is some(original) {
            if reasons.is_empty() {
              return :copied_link(original.source, allowed & original.mode)
            }
          } else {
            reasons.push(:target_not_released)
          }
        }
        :inside(route) | :entering(route) => {
          if released.files.get(route.destination(path)) is some(reached) {
            if policy.mode_for(path) is some(allowed) and (reached & ~allowed) != 0 {
              reasons.push(:target_too_broad(reached))
            }
          } else {
            reasons.push(:target_not_released)
          }

          if reasons.is_empty() and reading is :entering(_) { reasons.push(:breaks_on_release) }
          if reasons.is_empty() { return :link(route) }
        }
        :outside => reasons.push(:leads_outside)
        :roundabout => reasons.push(:roundabout_link)
        :folder_only => reasons.push(:target_not_released)
      }
    }
    :folder => {
      if not released.folders.has(path) { reasons.push(:holds_nothing_released) }
      if reasons.is_empty() { return :folder(policy.folder_mode) }
    }
    :special(kind) => reasons.push(:special(kind))
  }

  :withheld(reasons)
}

fn judge(
  policy: Policy,
  item: Item,
  mode: Permissions,
  released: Released,
  originals: Originals,
) -> List<Decision> {
  proved require every name in item.names { is_allowed(policy, name, mode) }
  proved require every path, original in originals { result_path(original.source.name) == path }
  claim result.map(decision => decision.name) == item.names
  claim every decision in result { is_safe(policy, item, decision) }
  claim every decision in result {
    if decision.verdict is :link(route) and result_path(decision.name) is some(path) {
      released.files.get(route.destination(path)) is some(reached)
        and is_allowed(policy, decision.name, reached)
    }
  }

  claim every decision in result {
    if decision.verdict is :copied_link(source, given) {
      any _, original in originals {
        original.source == source and modes.is_within(given, original.mode)
      }
    }
  }

  claim every decision in result {
    if item.kind is :file and decision.verdict is :withheld([:unlisted]) { is_clean_file(item) }
  }

  item.names.map(name => Decision {
    name,
    verdict: verdict_for(policy, item, name, mode, released, originals),
  })
}

// A link's verdict depends on its target's, and a folder's on those of all that it holds.
table turn(kind: items.Kind) -> Int {
  :file or :special(_) => 0
  :link(_)             => 1
  :folder              => 2
}

pub fn decide(policy: Policy, found: [Item]) -> List<Ruling> {
  // Each name of each item gets one decision, and it's a safe one.
  claim is_permutation(result.map(ruling => ruling.item), found)
  claim every ruling in result {
    ruling.decisions.map(decision => decision.name) == ruling.item.names
  }

  claim every ruling in result { ruling.is_safe(policy) }

  // A link that's released leads straight to a file that's released, with a mode that the link's
  // own rules allow.
  claim every ruling in result {
    every decision in ruling.decisions {
      if decision.verdict is :link(route) and result_path(decision.name) is some(path) {
        any mode: Permissions {
          releases_file(result, route.destination(path), mode)
            and is_allowed(policy, decision.name, mode)
        }
      }
    }
  }

  // A link is only ever copied from a file that passed its checks, and within that file's rules.
  claim every ruling in result {
    every decision in ruling.decisions {
      if decision.verdict is :copied_link(source, mode) { may_copy(policy, found, source, mode) }
    }
  }

  // Withholding everything would be safe, but useless.
  claim every ruling in result {
    every decision in ruling.decisions {
      if is_clean_result(policy, ruling.item, decision.name)
          and policy.markers.found_in_name(decision.name).is_empty() {
        decision.verdict is :file(_)
      }
    }
  }

  in_turn = found.sorted_by(item => turn(item.kind))
  var rulings = List<Ruling>(), released = Released {}, originals: Originals = Map()
  for at, item in in_turn {
    invariant rulings.map(ruling => ruling.item) == in_turn[..at]
    invariant every path, mode in released.files { releases_file(rulings, path, mode) }
    invariant every path, original in originals {
      result_path(original.source.name) == path
        and may_copy(policy, found, original.source, original.mode)
    }

    shared = shared_mode(policy, item.names)
    decisions = judge(policy, item, shared, released, originals)
    prove every decision in decisions {
      if decision.verdict is :copied_link(source, mode) { may_copy(policy, found, source, mode) }
    } by {
      if decision.verdict is :copied_link(_, mode) {
        prove every _, original in originals {
          if modes.is_within(mode, original.mode) { may_copy(policy, found, original.source, mode) }
        } by {
          may_narrow_copy(policy, found, original, mode)
        }
      }
    }

    for decision in decisions {
      released.add(decision)
      if policy.copies_links { add_original(edit originals, item, shared, decision) }
    }

    rulings.push(Ruling { item, decisions })
  }

  rulings
}
