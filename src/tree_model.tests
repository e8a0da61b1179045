// Trees that a converter might leave, and a slow, plain account of what should become of them. It's
// written from README.md and NOTES.md, and shares no code with the program.
import file_details
import io
import system
import ./packing { gzipped }

// There are few of each, so that entries often meet.
pub table Place | path: Str {
  out           | "out"
  series        | "out/series"
  deep          | "out/series/deep"
  staff         | "out/staff"
  like_an_image | "out/folder.png"
  marked        | "out/doe"
  temporary     | "tmp"
  like_out      | "output"
}

pub table Name | text: Str {
  first_image  | "a.png"
  second_image | "b.png"
  third_image  | "c.png"
  sheet        | "d.csv"
  scratch      | "e.tmp"
  marked       | "Doe.png"
}

pub table Filling | text: Str   | is_marked: Bool {
  pixels          | "pixels"    | false
  empty           | ""          | false
  near_miss       | "DO E"      | false
  marked          | "name=dOE;" | true
  marked_in_utf16 | "D\0O\0E\0" | true
}

// How a file holds its filling.
pub table Packing | fault: Str {
  gzip            | ""
  gzip_twice      | ""
  gzip_with_more  | "it's damaged"
  like_bzip2      | "it uses unsupported compression"
}

fn pack(filling: Filling, packing: Packing?) -> List<u8> {
  kind = packing else return copy filling.text.bytes
  match kind {
    :gzip => gzipped(filling.text)
    :gzip_twice => gzipped(gzipped(filling.text))
    :gzip_with_more => concat([gzipped(filling.text), "more"])
    :like_bzip2 => concat(["BZh9", filling.text])
  }
}

pub table LeftMode | bits: Int {
  strict           | 0o600
  readable         | 0o644
  open             | 0o777
  locked           | 0
  sticky           | 0o1777
  set_user_id      | 0o4600
  set_group_id     | 0o2750
}

pub table RuleMode | bits: Int {
  public           | 0o644
  group            | 0o660
  others           | 0o604
  everything       | 0o777
  read_only        | 0o400
  not_owner        | 0o040
}

// How a symbolic link's target is written.
pub type Spelling =
  | plain
  | dotted
  | roundabout
  | from_above
  | absolute
  | from_further_above
  | absolute_twice

const work_path = "/here/run/private/work"

// A u8 picks one of the names that exist by then.
pub type Thing =
  | file(Filling)
  | file_with_mode(Filling, LeftMode)
  | packed_file(Filling, Packing)
  | hard_link(u8)
  | link(u8)
  | spelled_link(u8, Spelling)
  | link_to_name(Name)
  | link_to_folder(Place)
  | hard_link_from_outside
  | pipe

pub data Entry { place: Place, name: Name, thing: Thing }

pub data Rules {
  images: RuleMode,
  sheets: RuleMode,
  staff: RuleMode,
  has_open_folders: Bool,
  links: Links,
}

// What the policy's field says, if it's there.
pub table Links | field: Str {
  unsaid        | ""
  kept          | `"links": "keep",`
  copied        | `"links": "copy",`
}

fn Rules.folder_mode(self) -> Int {
  if @has_open_folders { 0o755 } else { 0o700 }
}

fn octal(mode: Int) -> Text { mode.to_radix(8, 4) }

pub fn Rules.policy_text(self) -> Text {
  """
    \{"markers": ["DOE"], "folder_mode": "{octal(@folder_mode())}", {@links.field} "release": [
      \{"pattern": "*.png", "mode": "{octal(@images.bits)}"},
      \{"pattern": "*.csv", "mode": "{octal(@sheets.bits)}"},
      \{"pattern": "staff/**", "mode": "{octal(@staff.bits)}"}]}
    """
}

// Each pattern of the policy, with how the names that it matches start and end.
table Pattern | text: Str  | start: Str   | end: Str {
  images      | "*.png"    | "out/"       | ".png"
  sheets      | "*.csv"    | "out/"       | ".csv"
  staff       | "staff/**" | "out/staff/" | ""
}

fn Pattern.lists(self, name: Str) -> Bool { name.starts_with(@start) and name.ends_with(@end) }

// The modes of the rules that list a name such as out/a.png.
pub fn Rules.modes_for(self, name: Str) -> List<Int> {
  var modes = List<Int>()
  if Pattern.images.lists(name) { modes.push(@images.bits) }
  if Pattern.sheets.lists(name) { modes.push(@sheets.bits) }
  if Pattern.staff.lists(name) { modes.push(@staff.bits) }
  modes
}

type Body = file(Filling, Packing?) | outside_file | link(target: Text) | pipe | folder

// Hard links have the same `first_name`.
data Node { first_name: Text, body: Body, mode: Int }

pub type Tree { rules: Rules, nodes: Map<Text, Node> }

const given_folders: List<Text> = ["in", "out", "tmp", "home"]
const input = "in/scan.dcm"

// A name that's taken is left as it is.
pub fn Tree.new(take rules: Rules, entries: [Entry], folder_modes: [(Place, LeftMode)]) -> Tree {
  var tree = Tree { rules, nodes: Map() }
  for name in given_folders { tree.add(name, :folder, 0o700) }
  tree.add(input, :file(:marked, none), 0o600)
  for entry in entries { tree.add_entry(entry) }
  for (place, mode) in folder_modes {
    tree.add_folders(place.path)
    tree.nodes[place.path].mode = mode.bits
  }

  tree
}

fn Tree.add(edit self, name: Str, take body: Body, mode: Int) {
  if not @nodes.has(name) { @nodes[name] = Node { first_name: name, body, mode } }
}

fn Tree.add_folders(edit self, path: Str) {
  if path.cut_last('/') is (parent, some(_)) { @add_folders(parent) }
  @add(path, :folder, 0o700)
}

// Counts back from the latest name that isn't a folder's.
fn Tree.pick(self, choice: u8) -> Text {
  names = @nodes.keys().filter(name => @nodes[name].body is not :folder).reversed()
  names[Int(choice) % names.size]
}

fn Tree.add_entry(edit self, entry: Entry) {
  folder = entry.place.path
  name = "{folder}/{entry.name.text}"
  if @nodes.has(name) { return }
  @add_folders(folder)
  match entry.thing {
    :file(filling) => @add(name, :file(filling, none), 0o600)
    :file_with_mode(filling, mode) => @add(name, :file(filling, none), mode.bits)
    :packed_file(filling, packing) => @add(name, :file(filling, packing), 0o600)
    :hard_link(choice) => @nodes[name] = @nodes[@pick(choice)]
    :link(choice) => @add(name, :link(spell(folder, @pick(choice), :plain)), 0o777)
    :spelled_link(choice, spelling) =>
      @add(name, :link(spell(folder, @pick(choice), spelling)), 0o777)
    :link_to_name(other) => @add(name, :link(other.text), 0o777)
    :link_to_folder(place) => @add(name, :link(spell(folder, "{place.path}/.", :plain)), 0o777)
    :hard_link_from_outside => @add(name, :outside_file, 0o200)
    :pipe => @add(name, :pipe, 0o600)
  }
}

// The target for a link in `folder` that leads to `name`.
fn spell(folder: Str, name: Str, spelling: Spelling) -> Text {
  depth = folder.count("/")
  from_above = "../".repeat(depth + 1) + name
  plain = if name.strip_prefix("out/") is some(path) {
    "../".repeat(depth) + path
  } else {
    from_above
  }

  match spelling {
    :plain => plain
    :dotted => "./" + plain.replace("/", "//./")
    :roundabout => "a.png/../{plain}"
    :from_above => from_above
    :absolute => "{work_path}/{name}"
    :from_further_above => "../".repeat(depth + 2) + "work/{name}"
    :absolute_twice => "{work_path}/out/../{name}"
  }
}

// Makes the tree on the disk, as a converter would.
pub fn Tree.plant(self, work: io.Folder) {
  for name, node in @nodes {
    if work.exists(name) { continue }
    if node.first_name != name {
      file_details.make_hard_link_in(work, node.first_name, name)
      continue
    }

    match node.body {
      :folder => work.make_folders(name)
      :file(filling, packing) => work.save(name, pack(filling, packing))
      :pipe => work.with_parent(name, (parent, last) => {
        expect FileControl.make_pipe_in(parent.handle, last, 0o600) is :done
      })
      :link(target) => work.with_parent(name, (parent, last) => {
        expect FileControl.any_link_in(target, parent.handle, last) is :done
      })
      :outside_file => {
        here = io.Folder.open_to_edit(".")
        here.save(outside_name(name), "a real patient")
        file_details.make_hard_link_in(here, outside_name(name), "run/private/work/{name}")
      }
    }
  }

  // A folder may be locked, so it comes after what it holds.
  for name in reverse @nodes.keys() {
    node = @nodes[name]
    if node.first_name == name and node.body is not :link(_) {
      file_details.set_metadata(work, name, mode: node.mode)
    }
  }
}

fn outside_name(name: Str) -> Text { "outside-" + name.replace("/", "-") }

fn Tree.names_of(self, node: Node) -> List<Text> {
  @nodes.keys().filter(name => @nodes[name].first_name == node.first_name)
}

type Landing = at(name: Text) | outside | unknown

// What follows the way into out/, if the target takes one of the two that are accepted.
fn after_way_in(name: Str, target: Str) -> Text? {
  if target.starts_with("/") { return try target.strip_prefix("{work_path}/out/") }
  steps = target.split('/').filter(step => step != "" and step != ".").join("/")
  try "{steps}/".strip_prefix("../".repeat(name.count("/")) + "out/")
}

fn land(name: Str, target: Str) -> Landing {
  if after_way_in(name, target) is some(rest) { return walk("out", rest) }
  if target.starts_with("/") { :outside } else { walk(name.cut_last('/').0, target) }
}

// Walks a link's target a step at a time.
fn walk(folder: Str, target: Str) -> Landing {
  var position = folder.split('/').list(), has_gone_down = false
  for step in target.split('/') {
    if step == ".." {
      if has_gone_down { return :unknown }
      _ = position.pop()
      if position.is_empty() { return :outside }
    } else if step != "" and step != "." {
      position.push(step)
      has_gone_down = true
    }
  }

  :at(position.join("/"))
}

// Why a name is withheld, in the report's words.
fn Tree.reasons_to_withhold(self, name: Str) -> List<Text> {
  node = @nodes[name]
  var reasons = List<Text>()
  if (node.body is :file(filling, _) and filling.is_marked)
      or (node.body is :link(target) and target.lower_ascii().contains("doe")) {
    reasons.push(`it contains the marker "DOE"`)
  }

  if node.body is :file(_, some(packing)) and packing.fault != "" { reasons.push(packing.fault) }
  if name.lower_ascii().contains("doe") { reasons.push(`its path has the marker "DOE"`) }
  if node.body is :outside_file {
    reasons.push("it has a hard link outside the working folder, so it wasn't opened")
  }

  if not name.starts_with("out/") { return reasons + ["it isn't in out/"] }
  if node.body is not :folder and @rules.modes_for(name).is_empty() {
    reasons.push("no pattern in the policy matches it")
  }

  match node.body {
    :file(_, _) | :outside_file => if (node.mode & 0o6000) != 0 {
      reasons.push("it's set-user-ID or set-group-ID")
    }
    :pipe => reasons.push("a pipe is never released")
    :folder => if not @nodes.keys()
        .any(inner => inner.starts_with("{name}/") and @is_released(inner)) {
      reasons.push("nothing in it is released")
    }
    :link(text) => match land(name, text) {
      :outside => reasons.push("it leads outside out/")
      :unknown => reasons.push("its target has .. after a name, so it may lead outside out/")
      :at(other)
        if @rules.links is :copied
          and not @rules.modes_for(name).is_empty() => if not @can_be_copied(other) {
            reasons.push("it doesn't lead straight to a released file")
          }
      :at(other) => if not (@nodes.get(other)?.body is some(:file(_, _)) and @is_released(other)) {
        reasons.push("it doesn't lead straight to a released file")
      } else {
        reached = @released_mode(@nodes[other])
        if @rules.modes_for(name).any(allowed => (reached | allowed) != allowed) {
          reasons.push("its target's mode {octal(reached)} is broader than its own rules allow")
        }

        if reasons.is_empty() and after_way_in(name, text) is not none {
          reasons.push("it wouldn't lead to its target after the release")
        }
      }
    }
  }

  reasons
}

fn Tree.is_released(self, name: Str) -> Bool { @reasons_to_withhold(name).is_empty() }

fn Tree.can_be_copied(self, name: Str) -> Bool {
  @nodes.get(name)?.body is some(:file(_, _))
    and @reasons_to_withhold(name).all(reason => reason == "no pattern in the policy matches it")
}

// The name that a released link is a copy of, if it's a copy.
fn Tree.copied_from(self, name: Str) -> Text? {
  :link(target) = @nodes[name].body else return none
  if @rules.links is :copied and land(name, target) is :at(other) { other } else { none }
}

fn Tree.mode_of_copy(self, name: Str, target: Str) -> Int {
  var mode = @released_mode(@nodes[target])
  for allowed in @rules.modes_for(name) { mode &= allowed }
  mode
}

fn Tree.released_mode(self, node: Node) -> Int {
  if node.body is :folder { return @rules.folder_mode() }
  var mode = 0o777
  if node.body is :link(_) { return mode }
  for name in @names_of(node) {
    for allowed in @rules.modes_for(name) { mode &= allowed }
  }

  mode
}

// What each path in released/ should be, in the words of `read_release`.
pub fn Tree.expected_release(self) -> Map<Text, Text> {
  var release = Map<Text, Text>()
  release["out"] = "folder {octal(@rules.folder_mode())}"
  for name, node in @nodes {
    if not @is_released(name) { continue }
    mode = octal(@released_mode(node))
    release[name] = match node.body {
      :folder => "folder {mode}"
      :file(filling, packing) => {
        links = @names_of(node).count(other => @is_released(other))
        "file {mode} with {links} names: {system.decode_file_name(pack(filling, packing))}"
      }
      _ if @copied_from(name) is some(other) and @nodes[other].body is :file(filling, packing) => {
        contents = system.decode_file_name(pack(filling, packing))
        "file {octal(@mode_of_copy(name, other))} with 1 names: {contents}"
      }
      :link(target) if land(name, target) is :at(other) => "link to {other}"
      else => panic("it's withheld")
    }
  }

  release
}

// Describes all of released/, under the names that it had in out/. The disk resolves each link.
pub fn read_release() -> Map<Text, Text> {
  top = io.Folder.open_to_read("run/released")
  var release = Map<Text, Text>()
  release["out"] = "folder {octal(file_details.metadata_of(top).mode)}"
  for entry in top.walk(enter: _ => true) {
    found = file_details.metadata_in(top, entry.name) else panic("it was listed")
    release["out/{entry.name}"] = match found.kind {
      :folder => "folder {octal(found.mode)}"
      :file => "file {octal(found.mode)} with {found.links} names: {system.decode_file_name(top.read(entry.name))}"
      :link => "link to out/{file_details.resolve_inside_text("run/released", entry.name, :follow)}"
      else => "something else"
    }
  }

  release
}

// The report's lines, as `abridge` leaves them.
pub fn Tree.expected_report(self) -> List<Text> {
  var lines = List<Text>()
  for name in @nodes.keys().sorted() {
    if name == input or given_folders.has(name) { continue }
    node = @nodes[name]
    subject = "{kind_word(node.body).pad_end(6)} {octal(node.mode)} \"{name}\""
    if not @is_released(name) {
      lines.push("withheld {subject}: {@reasons_to_withhold(name).join("; ")}")
    } else if @copied_from(name) is some(other) {
      mode = octal(@mode_of_copy(name, other))
      lines.push(
        "released {subject}: it's released as a copy of \"{other}\", with the policy's mode {mode}"
      )
    } else if node.body is :link(_) {
      lines.push("released {subject}")
    } else {
      mode = @released_mode(node)
      outcome = if (node.mode | mode) == mode { "released" } else { "repaired" }
      lines.push("{outcome} {subject}: {octal(mode)}")
    }
  }

  totals = ["released", "repaired", "withheld"].map(outcome => {
    "{lines.count(line => line.starts_with(outcome))} {outcome}"
  })

  lines + @expected_warnings() + [totals.join(", ")]
}

fn Tree.expected_warnings(self) -> List<Text> {
  var lines = List<Text>()
  for name in given_folders.sorted() {
    mode = octal(@nodes[name].mode)
    if not mode.ends_with("00") {
      lines.push("warning: the converter left \"{name}\" open to other users, with mode {mode}")
    }
  }

  for pattern in Pattern.all {
    if not @nodes.any((name, node) => node.body is not :folder and pattern.lists(name)) {
      lines.push("warning: the pattern \"{pattern.text}\" matches no result")
    }
  }

  lines
}

fn kind_word(body: Body) -> Str {
  match body {
    :file(_, _) | :outside_file => "file"
    :link(_) => "link"
    :pipe => "pipe"
    :folder => "folder"
  }
}

// Leaves out which hard link was found first, and all of a release's explanation but its mode.
// A copy's explanation is kept whole.
pub fn abridge(line: Str) -> Text {
  if line.starts_with("warning") { return line }
  (head, some(why)) = line.cut_text(": ") else return line
  subject = head.cut_text(" (hard link to ").0
  if line.starts_with("withheld") or why.contains("a copy of") { return "{subject}: {why}" }
  if line.starts_with("released link") { subject } else { "{subject}: {why.last_bytes(4)}" }
}

// Whether the files outside the run still have their modes.
pub fn Tree.is_outside_unchanged(self) -> Bool {
  here = io.Folder.open_to_read(".")
  @nodes.all((_, node) => {
    node.body is not :outside_file
      or file_details.metadata_in(here, outside_name(node.first_name))?.mode == node.mode
  })
}
