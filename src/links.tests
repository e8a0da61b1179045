fn leads_to(path: Str, target: Str) -> Text {
  match read_target(Target.new(target, "/work"), depth_of(path)) {
    :inside(route) => route.destination(path)
    :entering(route) => "(entering) {route.destination(path)}"
    :outside => "(outside)"
    :roundabout => "(roundabout)"
    :folder_only => "(folder only)"
  }
}

expect leads_to("latest", "a.png") == "a.png"
expect leads_to("a/b/latest", "./..//c/./d.png") == "a/c/d.png"
expect leads_to("a/latest", "../..png") == "..png"

expect leads_to("a/latest", each("/etc/passwd", "../../x", "./../..")) == "(outside)"

expect leads_to("a/latest", each("../../out/b/c.png", "..//.././out/b/c.png", "/work/out//b/c.png"))
  == "(entering) b/c.png"

expect leads_to("a/latest", "../out/c.png") == "out/c.png"

expect leads_to(
  "latest",
  each("../out/../in/a", "../out/../out/a", "/work/out/../out/a", "../in/../out/a"),
) == "(outside)"

expect leads_to(
  "latest",
  each("/out/a", "/work/output/a", "/work/./out/a", "/work/out", "../output/a"),
) == "(outside)"

expect leads_to("latest", each("../out/a/../b", "/work/out/a/../b")) == "(roundabout)"
expect leads_to("latest", each("../out", "../out/a/", "/work/out/")) == "(folder only)"

expect leads_to("latest", each("a/../b.png", "a/../../x")) == "(roundabout)"
expect leads_to("latest", each("a.png/", "a.png/.", "a.png/.//")) == "(folder only)"
expect leads_to("a/latest", each(".", "..")) == "(folder only)"

table Step | text: Str {
  up       | ".."
  stay     | "."
  empty    | ""
  down     | "d"
}

test "a route ends where a walk of the target ends, and that walk never leaves" (
  steps: List<Step>,
) {
  path = each("link", "a/link", "a/b/link")
  target = steps.map(step => step.text).join("/")
  :inside(route) = read_target(:written(target), depth_of(path)) else return

  var position = path.split('/').list()
  _ = position.pop()
  for step in steps {
    if step is :down { position.push("d") }
    if step is :up { expect position.pop() is not none }
  }

  expect route.destination(path) == position.join("/")
  expect leads_to(path, route.target()) == position.join("/")
}
