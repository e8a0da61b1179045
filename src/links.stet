// Works out where a symbolic link leads from its text alone, so that no link is ever followed.
// The top is out/.

// A target that starts with the working folder's full path and /out/ is kept as just what follows,
// so where a run is made has no bearing on its decisions.
pub type Target = written(Text) | full_path(below_top: Text)

// `work_path` is the working folder's real, full path.
pub fn Target.new(text: Str, work_path: Str) -> Target {
  claim match result {
    :written(kept) => kept == text
    :full_path(rest) => text.bytes == work_path.bytes + "/out/".bytes + rest.bytes
  }

  if text.strip_prefix(work_path)?.strip_prefix("/out/") is some(rest) {
    :full_path(rest)
  } else {
    :written(text)
  }
}

pub fn Target.text(self) -> Str {
  match self {
    :written(text) | :full_path(text) => text
  }
}

// The way from a link's folder to its target: up so many folders, and then down by these names.
pub data Route { ups: Size, downs: List<Text> }

// After a name, `..` is `:roundabout`. Where it leads depends on whether that name is a link.
// A target that doesn't end in a name, such as `a.png/`, is `:folder_only`, since it can't be a
// file. One that's `:entering` comes into out/ from the working folder, and its route is the short
// way to the same place.
pub type Reading = inside(Route) | entering(Route) | outside | roundabout | folder_only

pub spec fn Reading.route(self) -> Route? {
  if self is :inside(route) | :entering(route) { route } else { none }
}

// Whether a link that's `depth` folders below the top stays below the top on this route.
pub spec fn Route.stays_inside(self, depth: Int) -> Bool {
  @ups <= depth
    and every name in @downs { name != ".." and not name.is_empty() and not name.has('/') }
}

// Reads the target of a link that's `depth` folders below the top.
pub fn read_target(target: Target, depth: Size) -> Reading {
  claim if result.route() is some(route) { route.stays_inside(depth) }
  claim if result.route() is not none and target is :written(text) { not text.starts_with("/") }
  claim if result is :inside(_) { target is :written(_) }

  if target is :written(text) and text.starts_with("/") { return :outside }

  var has_entered = target is :full_path(_), is_above = false
  var route = Route { ups: if has_entered { depth } else { 0 }, downs: [] }
  for step in target.text().split('/') {
    if step.is_empty() or step == "." { continue }
    if is_above {
      if step != "out" { return :outside }
      is_above = false
      has_entered = true
    } else if step != ".." {
      route.downs.push(step)
    } else if not route.downs.is_empty() {
      return :roundabout
    } else if route.ups < depth {
      route.ups += 1
    } else if has_entered {
      return :outside
    } else {
      is_above = true
    }
  }

  if is_above { return :outside }
  if route.downs.is_empty() or target.text().ends_with("/") or target.text().ends_with("/.") {
    return :folder_only
  }

  if has_entered { :entering(route) } else { :inside(route) }
}

// How many folders lie between the top and this path.
pub fn depth_of(path: Str) -> Size { path.bytes.count(byte => byte == '/') }

// Returns the path that the route leads to from the link at `path`.
pub fn Route.destination(self, path: Str) -> Text {
  require @ups <= depth_of(path)

  var names = path.split('/').map(name => copy name)
  names.truncate(depth_of(path) - @ups)
  (names + @downs).join("/")
}

// The target for a link that takes this route.
pub fn Route.target(self) -> Text { "../".repeat(@ups) + @downs.join("/") }
