// The harms that the rules are there to prevent, each proved of any tree that could be found.
part of rules

// The harm that the rules are there to prevent: whatever modes the converter left, outsiders get no
// access to a file unless the policy gives them some, and a marked file never gets out.
pub proof fn nothing_leaks(policy: Policy, found: [Item]) {
  require every rule in policy.rules { (rule.mode & 0o007) == 0 }
  claim every ruling in decide(policy, found) {
    every decision in ruling.decisions {
      if decision.verdict is :file(mode) {
        (mode & 0o7007) == 0 and ruling.item.findings.markers.is_empty()
      }
    }
  }

  claim every ruling in decide(policy, found) {
    every decision in ruling.decisions {
      if decision.verdict is :copied_link(_, mode) { (mode & 0o7007) == 0 }
    }
  }
}

// Nor does a marker get out as a link's target, or as the name of a file, a link or a folder.
pub proof fn no_marker_leaks(policy: Policy, found: [Item]) {
  claim every ruling in decide(policy, found) {
    every decision in ruling.decisions {
      if ruling.item.findings.markers.size + policy.markers.found_in_name(decision.name).size > 0 {
        decision.verdict is :withheld(_)
      }
    }
  }
}

// Nor does a file get out under any name if some of it may not have been read.
pub proof fn nothing_unread_leaks(policy: Policy, found: [Item]) {
  claim every ruling in decide(policy, found) {
    every decision in ruling.decisions {
      if ruling.item.findings.fault is not none { decision.verdict is :withheld(_) }
    }
  }
}

// Nor can outsiders get at a file by way of a link that any one rule keeps from them.
pub proof fn no_link_leaks(policy: Policy, found: [Item], narrow: Rule) {
  require policy.rules.has(narrow) and (narrow.mode & 0o007) == 0
  claim every ruling in decide(policy, found) {
    every decision in ruling.decisions {
      if decision.verdict is :link(route)
          and result_path(decision.name) is some(path)
          and narrow.pattern.allows(path) {
        any mode: Permissions {
          releases_file(decide(policy, found), route.destination(path), mode)
            and (mode & 0o007) == 0
        }
      }
    }
  }
}

// Nor can they read a copy of a file that any one rule keeps from them, under any of its names.
pub proof fn no_copy_is_broader(policy: Policy, found: [Item], narrow: Rule, name: Text) {
  require policy.rules.has(narrow) and (narrow.mode & 0o007) == 0
  require every item in found {
    if item.names.has(name) {
      any twin in item.names {
        result_path(twin) is some(path) and narrow.pattern.allows(path)
      }
    }
  }

  claim every ruling in decide(policy, found) {
    every decision in ruling.decisions {
      if decision.verdict is :copied_link(source, mode) and source.name == name {
        (mode & 0o007) == 0
      }
    }
  }
}

// Nor does a link get out a copy of a name under which there's a marker, or something unread.
pub proof fn no_copy_leaks(policy: Policy, found: [Item], name: Text) {
  require every item in found {
    if item.names.has(name) {
      not item.findings.markers.is_empty()
        or item.findings.fault is not none
        or item.is_linked_outside
    }
  }

  claim every ruling in decide(policy, found) {
    every decision in ruling.decisions {
      if decision.verdict is :copied_link(source, _) { source.name != name }
    }
  }
}
