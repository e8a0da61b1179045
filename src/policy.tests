fn with_rules(rules: Str) -> Policy {
  Policy.parse(`{"markers": ["DOE"], "release": [` + rules + "]}")
}

fn complaint(text: Str) -> Text {
  _ = Policy.parse(text) catch e { return e.why }
  "accepted"
}

test "a path gets only what all of its rules allow, in whatever order they come" {
  images = `{"pattern": "*.png", "mode": "0644"}`
  staff = `{"pattern": "staff/**", "mode": "0660"}`
  policy = with_rules(each("{images}, {staff}", "{staff}, {images}"))
  expect policy.mode_for("a.png") == 0o644
  expect policy.mode_for("deep/down/a.png") == 0o644
  expect policy.mode_for("staff/a.txt") == 0o660
  expect policy.mode_for("staff/a.png") == 0o640
  expect policy.mode_for("a.png.tmp") is none
}

test "by default nothing is listed, and folders are private" {
  policy = with_rules("")
  expect policy.mode_for("a.png") is none
  expect policy.folder_mode == 0o700
}

test "a pattern can name a result called out, or one that starts like it" {
  (pattern, path) = each(("./out/**", "out/a"), ("out", "out"), ("output/*", "output/a"))
  expect with_rules(`{"mode": "0640", "pattern": "` + pattern + `"}`).mode_for(path) == 0o640
}

test "a policy may have no markers, but has to say so" {
  expect Policy.parse(`{"markers": [], "release": []}`).markers.found_in_name("DOE").is_empty()
  expect complaint(`{"release": []}`).contains("markers")
}

test "a mistake in the policy is refused, with its place" {
  expect complaint(`{"markers": [""], "release": []}`).contains("can't be empty")
  expect complaint(`{"markers": [], "release": [], "marks": []}`).contains("column 32")
  expect complaint(`{"markers": [], "release": [], "folder_mode": "0550"}`).contains("0700")
  expect complaint(`{"markers": ["A"], "markers": [], "release": []}`).contains("markers")
  expect with_rules(
    each(
      `{"pattern": "*"}`,
      `{"pattern": "*", "mode": "4755"}`,
      `{"pattern": "*", "mode": 644}`,
      `{"pattern": "/a", "mode": "0644"}`,
      `{"pattern": "!a", "mode": "0644"}`,
    )
  ) fails InvalidPolicy { .. }
}

fn with_limit(limit: Str) -> Text {
  `{"markers": [], "release": [], "max_unpacked_bytes": ` + limit + " }"
}

test "max_unpacked_bytes is a positive whole number, and is 10 GB by default" {
  expect with_rules("").max_unpacked_bytes == 10_000_000_000
  expect Policy.parse(with_limit("1")).max_unpacked_bytes == 1
  expect Policy.parse(with_limit(each("1000", "1e3", "1000.0"))).max_unpacked_bytes == 1000
  expect Policy.parse(with_limit("9".repeat(30))).max_unpacked_bytes == system.no_limit
}

test "any other max_unpacked_bytes is refused by name" {
  limit = each("0", "-1", "-1e30", "1.5", "1.00000000000000000001", `"1000"`, "null", "true", "[1]")
  expect complaint(with_limit(limit)) == "max_unpacked_bytes has to be a positive whole number"
}

fn with_links(value: Str) -> Text { `{"markers": [], "release": [], "links": ` + value + " }" }

test "links are kept unless the policy says to copy them" {
  expect not with_rules("").copies_links
  expect not Policy.parse(with_links(`"keep"`)).copies_links
  expect Policy.parse(with_links(`"copy"`)).copies_links
}

test "any other value of links is refused by name" {
  value = each(`"follow"`, `"Copy"`, `""`, "null", "true", "1", `["copy"]`, `{"copy": true}`)
  expect complaint(with_links(value)).contains("links")
}
