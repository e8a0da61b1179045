// Builds the release behind the private folder, and then makes all of it appear with one rename.
//
// Files are copied and not moved. A new inode has none of the original's ACLs, attributes, withheld
// hard links or open descriptors.
import file_details
import io
import ./findings { Findings }
import ./items { Source, Stamp, result_path }
import ./modes { Permissions }
import ./policy { Policy }
import ./rules { Decision, Ruling, is_file_at }
import ./run_folder { RunFolder }
import ./survey { read_contents }
import ./unpack

// The last step failed in a way that may have left the whole release in place, though not durably.
pub data Unconfirmed { cause: io.Error }

// A whole release that's still behind the private folder. Only `build` makes one.
pub type Staged { run: read RunFolder }

pub fn build(run: RunFolder, policy: Policy, rulings: [Ruling]) -> Staged {
  proved require every ruling in rulings { ruling.is_safe(policy) }
  claim if succeeds {
    fill_stage returned _ and after fill_stage returned _ { io.Folder.sync_tree returned _ }
  }

  claim if policy.copies_links { file_details.make_symlink_below never called }

  // Files and links get into the stage only by way of their own rulings.
  claim before stage_names(_, _, _, ruling) { rulings.has(ruling) }
  claim before set_folder_mode(_, _, mode) { mode == policy.folder_mode }
  claim never uses files except [
    files.read,
    RunFolder.new_stage,
    RunFolder.work,
    stage_folder,
    set_folder_mode,
    stage_names,
    io.Folder.sync_tree,
  ]

  stage = run.new_stage()
  fill_stage(stage, run.work(), policy, rulings)
  stage.sync_tree()
  Staged { run }
}

pub fn Staged.publish(self) {
  @run.open_top()
  @run.private.rename_new("stage", "released", into: @run.top) catch e {
    if e.reason is :exists | :denied { fail e }
    fail Unconfirmed { cause: e }
  }
}

fn fill_stage(stage: io.Folder, work: io.Folder, policy: Policy, rulings: [Ruling]) {
  // Folders are still in the survey's order, so each comes after the one that holds it.
  folders =
    rulings.flat_map(ruling => ruling.decisions.filter(decision => decision.verdict is :folder(_)))
  for folder in folders { stage_folder(stage, path_of(folder)) }
  for ruling in rulings { stage_names(stage, work, policy, ruling) }

  // Modes come last, since they clear the set-group-ID bit that hands down a team folder's group.
  for folder in folders { set_folder_mode(stage, path_of(folder), policy.folder_mode) }
  set_folder_mode(stage, "", policy.folder_mode)
}

// Given the whole path, make_folders would visit every level, which is very slow in a deep tree.
fn stage_folder(stage: io.Folder, path: Str) {
  stage.with_parent(path, (parent, name) => parent.make_folders(name, mode: 0o700, durable: false))
}

fn set_folder_mode(stage: io.Folder, path: Str, mode: Permissions) {
  file_details.set_metadata(stage, path, mode: mode)
}

spec fn approves_file(ruling: Ruling, path: Str) -> Bool {
  any decision in ruling.decisions { is_file_at(decision, path) }
}

spec fn approves_copy(ruling: Ruling, path: Str) -> Bool {
  any decision in ruling.decisions {
    decision.verdict is :copied_link(_, _) and result_path(decision.name) == path
  }
}

// A file is copied under its first released name, and its other names are hard links to that copy.
// Each name of a copied link gets a file of its own.
fn stage_names(stage: io.Folder, work: io.Folder, policy: Policy, ruling: Ruling) {
  claim before io.Folder.open(_, name) {
    any decision in ruling.decisions {
      (decision.verdict is :file(_) and decision.name == name)
        or (decision.verdict is :copied_link(source, _) and source.name == name)
    }
  }

  claim before io.Folder.create_new(_, path, _, _, _) {
    approves_file(ruling, path) or approves_copy(ruling, path)
  }

  claim before file_details.make_hard_link_in(_, from, at) {
    approves_file(ruling, from) and approves_file(ruling, at)
  }

  // Each file is made from the source, and with the mode, that were approved for its path.
  claim before stage_copy(_, _, _, source, path, mode) {
    any decision in ruling.decisions {
      result_path(decision.name) == path
        and (decision.verdict == :copied_link(source, mode)
          or (decision.verdict == :file(mode) and source == ruling.item.as_source(decision.name)))
    }
  }

  claim before file_details.make_symlink_below(_, at, target) {
    any decision in ruling.decisions {
      decision.verdict is :link(route)
        and result_path(decision.name) == at
        and target == route.target()
    }
  }

  claim before file_details.set_metadata(mode: given) {
    any decision in ruling.decisions {
      decision.verdict is :file(mode) | :copied_link(_, mode) and given == Int(mode)
    }
  }

  claim if succeeds {
    after io.Folder.create_new returned _ {
      copy_checked returned _ and file_details.set_metadata returned _
    }
  }

  var first_path: Text? = none
  for decision in ruling.decisions {
    match decision.verdict {
      :withheld(_) | :folder(_) => {}
      :link(route) => file_details.make_symlink_below(stage, path_of(decision), route.target())
      :copied_link(source, mode) => stage_copy(stage, work, policy, source, path_of(decision), mode)
      :file(mode) => if first_path is some(first) {
        file_details.make_hard_link_in(stage, first, path_of(decision))
      } else {
        source = ruling.item.as_source(decision.name)
        stage_copy(stage, work, policy, source, path_of(decision), mode)
        first_path = path_of(decision)
      }
    }
  }
}

fn stage_copy(
  stage: io.Folder,
  work: io.Folder,
  policy: Policy,
  source: Source,
  path: Str,
  mode: Permissions,
) {
  duplicate = stage.create_new(path, replacing: none, mode: 0o600)
  copy_checked(work.open(source.name), source, policy, duplicate)
  file_details.set_metadata(duplicate, mode: mode)
  duplicate.close()
}

// A writer that wasn't observed could have changed the file since the survey, and hidden that from
// its stamp. So the very bytes that are copied are scanned again, at every level.
fn copy_checked(original: io.File, source: Source, policy: Policy, duplicate: io.File) {
  claim if succeeds {
    last read_contents returned scanned
      and scanned.markers.is_empty()
      and source.checksum == scanned.checksum
      and if scanned.is_packed {
        last unpack.search returned inside and inside.markers.is_empty() and inside.fault is none
      }
  }

  check_unchanged(original, source)
  copied = read_contents(original, policy.markers, piece => duplicate.add(piece))
  if not copied.markers.is_empty() or source.checksum != copied.checksum {
    fail original.error(:changed)
  }

  if copied.is_packed and unpack.search(duplicate, policy) != Findings {} {
    fail original.error(:changed)
  }

  check_unchanged(original, source)
}

fn check_unchanged(file: io.File, source: Source) {
  if source.stamp != Stamp.of(file_details.metadata_of(file)) { fail file.error(:changed) }
}

fn path_of(decision: Decision) -> Str {
  result_path(decision.name) else panic("only results are released")
}
