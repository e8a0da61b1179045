// The terms that claims about the decisions use. They say the rules over again, apart from the code
// that decides, so that one slip can't change both.
part of rules

// What has to be true of every decision about an item.
spec fn is_safe(policy: Policy, item: Item, decision: Decision) -> Bool {
  if decision.verdict is :withheld(reasons) { return not reasons.is_empty() }
  path = result_path(decision.name) else return false
  item.findings.markers.is_empty()
    and item.findings.fault is none
    and policy.markers.found_in_name(decision.name).is_empty()
    and not item.is_linked_outside
    and not item.has_writer
    and match decision.verdict {
      :withheld(_) => true
      :file(mode) => item.kind is :file
        and (item.mode & 0o6000) == 0
        and is_listed(policy, path)
        and every name in item.names { is_allowed(policy, name, mode) }
      :link(route) => not policy.copies_links
        and item.kind is :link(target)
        and links.read_target(target, links.depth_of(path)) == :inside(route)
        and route.stays_inside(path.bytes.count(byte => byte == '/'))
        and is_listed(policy, path)
      :copied_link(source, mode) => policy.copies_links
        and item.kind is :link(target)
        and links.read_target(target, links.depth_of(path)).route() is some(route)
        and route.stays_inside(path.bytes.count(byte => byte == '/'))
        and result_path(source.name) is some(reached)
        and reached == route.destination(path)
        and is_listed(policy, path)
        and is_allowed(policy, decision.name, mode)
      :folder(mode) => item.kind is :folder and mode == policy.folder_mode
    }
}

pub spec fn Ruling.is_safe(self, policy: Policy) -> Bool {
  every decision in @decisions { is_safe(policy, @item, decision) }
}

// Whether some name is released as a regular file at this path of the release, with this mode.
spec fn releases_file(rulings: [Ruling], path: Str, mode: Permissions) -> Bool {
  any ruling in rulings {
    any decision in ruling.decisions {
      is_file_at(decision, path) and decision.verdict == :file(mode)
    }
  }
}

pub spec fn is_file_at(decision: Decision, path: Str) -> Bool {
  decision.verdict is :file(_) and result_path(decision.name) is some(own) and own == path
}

// A regular file that nothing is wrong with, under a name that the policy lists.
spec fn is_clean_result(policy: Policy, item: Item, name: Str) -> Bool {
  path = result_path(name) else return false
  is_clean_file(item) and is_listed(policy, path)
}

spec fn is_clean_file(item: Item) -> Bool {
  item.kind is :file
    and (item.mode & 0o6000) == 0
    and item.findings.markers.is_empty()
    and item.findings.fault is none
    and not item.is_linked_outside
    and not item.has_writer
}

// Whether the source is a name of a file that was found, that nothing is wrong with, and whose
// bytes may have this mode under all of its names.
spec fn may_copy(policy: Policy, found: [Item], source: Source, mode: Permissions) -> Bool {
  any item in found {
    is_clean_file(item)
      and item.names.has(source.name)
      and source.stamp == item.stamp
      and source.checksum == item.checksum
      and every name in item.names { is_allowed(policy, name, mode) }
  }
}

spec fn is_listed(policy: Policy, path: Str) -> Bool {
  any rule in policy.rules { rule.pattern.allows(path) }
}

// Whether `mode` is within every rule that applies to this name.
spec fn is_allowed(policy: Policy, name: Str, mode: Permissions) -> Bool {
  path = result_path(name) else return true
  every rule in policy.rules {
    if rule.pattern.allows(path) { modes.is_within(mode, rule.mode) }
  }
}

// A step in the proof of `decide`: a copy that's within a clean file's mode is within its rules.
proof fn copies_are_allowed(
  policy: Policy,
  found: [Item],
  earlier: Earlier,
  decisions: [Decision],
) {
  require every _, file in earlier.clean_files { may_copy(policy, found, file.source, file.mode) }
  require every decision in decisions {
    if decision.verdict is :copied_link(source, mode) {
      any _, file in earlier.clean_files {
        file.source == source and modes.is_within(mode, file.mode)
      }
    }
  }

  claim every decision in decisions {
    if decision.verdict is :copied_link(source, mode) { may_copy(policy, found, source, mode) }
  }
}
