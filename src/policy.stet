// The release policy: what may be released, with which permissions, and what it mustn't contain.
import glob
import json { Json }
import system
import ./markers { Marker, Markers }
import ./modes { Permissions }

pub data Policy {
  markers: Markers,
  rules: List<Rule>,
  folder_mode: Permissions,
  max_unpacked_bytes: Size,
  // Whether a symbolic link is released as a copy of its target, and not as a link.
  copies_links: Bool,
}

// `written` is the pattern as the policy spells it.
pub data Rule { pattern: glob.Pattern, written: Text, mode: Permissions }

pub data InvalidPolicy { why: Text }

// Returns the permissions that every rule for this path allows, or none if it has no rule. The path
// is relative to the folder of results.
pub fn Policy.mode_for(self, path: Str) -> Permissions? {
  claim (result is not none) == any rule in @rules { rule.pattern.allows(path) }
  claim if result is some(mode) {
    every rule in @rules {
      if rule.pattern.allows(path) { modes.is_within(mode, rule.mode) }
    }
  }

  var mode: Permissions = 0o777, is_listed = false
  for rule in @rules {
    if rule.pattern.allows(path) {
      mode &= rule.mode
      is_listed = true
    }
  }

  if is_listed { mode } else { none }
}

data PolicyFile is Json {
  markers: List<Marker>,
  release: List<WrittenRule>,
  folder_mode: Text = "0700",
  max_unpacked_bytes: json.RawJson?,
  links: Text = "keep",
}

data WrittenRule { pattern: Text, mode: Text }

pub fn Policy.parse(text: [u8]) -> Policy {
  // An unknown field is refused, since it may be a misspelled restriction.
  file = json.decode_strict<PolicyFile>(text) catch e { fail InvalidPolicy { why: "{e}" } }

  var rules = List<Rule>()
  for rule in file.release {
    rules.push(Rule {
      pattern: parse_pattern(rule.pattern),
      written: rule.pattern,
      mode: parse_mode(rule.mode),
    })
  }

  folder_mode = parse_mode(file.folder_mode)
  if (folder_mode & 0o700) != 0o700 {
    fail InvalidPolicy { why: "folder_mode has to include 0700, so that the owner can fill them" }
  }

  markers = Markers.new(file.markers) else fail InvalidPolicy { why: "the markers are too large" }
  max_unpacked_bytes = parse_limit(file.max_unpacked_bytes?.text() else "10000000000")
    else fail InvalidPolicy { why: "max_unpacked_bytes has to be a positive whole number" }

  copies_links = match file.links {
    "keep" => false
    "copy" => true
    else => fail InvalidPolicy { why: `links has to be "keep" or "copy"` }
  }

  Policy { markers, rules, folder_mode, max_unpacked_bytes, copies_links }
}

// No run could unpack as much as the largest Size, so that stands for any number above it.
fn parse_limit(written: Str) -> Size? {
  number = try json.Number.of(written)
  if number.compare(json.Number.from_int(system.no_limit)) == 1 { return system.no_limit }

  whole = try (number.int() else number.float()?.to_int())
  if whole > 0 and number.compare(json.Number.from_int(whole)) == 0 { Size.of(whole) } else { none }
}

fn parse_pattern(pattern: Str) -> glob.Pattern {
  if pattern.starts_with("/") {
    fail InvalidPolicy { why: "the pattern {json.quote(pattern)} has to be relative to out/" }
  }

  // The report's names begin with out/, so this is an easy way to write a rule that never applies.
  if pattern.starts_with("out/") {
    fail InvalidPolicy {
      why: "the pattern {json.quote(pattern)} has to leave off out/, since patterns start inside it",
    }
  }

  glob.Pattern.read(pattern, glob.Options { max_pattern_bytes: system.no_limit }) catch e {
    fail InvalidPolicy { why: "the pattern {json.quote(pattern)} is invalid: {e}" }
  }
}

fn parse_mode(digits: Str) -> Permissions {
  modes.parse_permissions(digits) else fail InvalidPolicy {
    why: "the mode {json.quote(digits)} isn't from 0000 to 0777 in octal",
  }
}
