// Works out where a symbolic link leads from its text alone, so that no link is ever followed.

// The way from a link's folder to its target: up so many folders, and then down by these names.
pub data Route { ups: Size, downs: List<Text> }

// After a name, `..` is `:roundabout`. Where it leads depends on whether that name is a link.
// A target that doesn't end in a name, such as `a.png/`, is `:folder_only`, since it can't be a
// file.
pub type Reading = inside(Route) | outside | roundabout | folder_only

// Whether a link that's `depth` folders below the top stays below the top on this route.
pub spec fn Route.stays_inside(self, depth: Int) -> Bool {
  @ups <= depth
    and every name in @downs { name != ".." and not name.is_empty() and not name.has('/') }
}

// Reads the target of a link that's `depth` folders below the top.
pub fn read_target(target: Str, depth: Size) -> Reading {
  claim if result is :inside(route) { route.stays_inside(depth) and not target.starts_with("/") }

  if target.starts_with("/") { return :outside }

  var route = Route { ups: 0, downs: [] }
  for step in target.split('/') {
    if step == ".." {
      if not route.downs.is_empty() { return :roundabout }
      if route.ups == depth { return :outside }
      route.ups += 1
    } else if not step.is_empty() and step != "." {
      route.downs.push(step)
    }
  }

  if route.downs.is_empty() or target.ends_with("/") or target.ends_with("/.") {
    return :folder_only
  }

  :inside(route)
}

// How many folders lie between the top and this path.
pub fn depth_of(path: Str) -> Size { path.bytes.count(byte => byte == '/') }

// Returns the path that the route leads to from the link at `path`.
pub fn Route.destination(self, path: Str) -> Text {
  require @ups <= depth_of(path)

  var names = path.split('/').map(name => copy name)
  names.truncate(depth_of(path) - @ups)
  (names + @downs).join("/")
}

// The target for a link that takes this route.
pub fn Route.target(self) -> Text { "../".repeat(@ups) + @downs.join("/") }
