// Compares whole runs on generated trees with the plain model's account of them.
import server/scenarios { main_host }
import ../tree_model { Entry, LeftMode, Name, Place, Rules, Spelling, Tree }
import ./machine { on_machine, run_only }

with scenarios

fn check_tree(tree: Tree, rules: Rules) {
  on_machine(() => {
    scenarios.write_file("policy.json", rules.policy_text())
    result = run_only(0, work => tree.plant(work))
    expect result.stderr == ""

    report = tree.expected_report()
    expect result.stdout.lines().map(tree_model.abridge) == report
    expect result.exit_code == if report.any(line => line.starts_with("withheld")) { 1 } else { 0 }

    // A released file may be unreadable to its owner.
    main_host().edit_disk(disk => { disk.ignores_modes = true })
    main_host().run_function(() => {
      expect tree_model.read_release() == tree.expected_release()
      expect tree.is_outside_unchanged()
    })
  })
}

test "whatever tree is left, the release and the report are the model's" (
  rules: Rules,
  entries: List<Entry>,
  folder_modes: List<(Place, LeftMode)>,
) {
  check_tree(Tree.new(rules, entries, folder_modes), rules)
}

// Few of those trees have a link to copy, so here every entry is followed by a link to it.
test "whatever the links lead to, their copies are the model's" (
  drawn: Rules,
  linked: List<(Entry, Place, Name)>,
) {
  rules = Rules { ..drawn, links: :copied }
  entries = linked.flat_map(((target, place, name)) => {
    [target, Entry { place, name, thing: :link(0) }].map(entry => copy entry)
  })

  check_tree(Tree.new(rules, entries, []), rules)
}

// Here each link's target is spelled in some way, and links may be kept.
test "however the links are spelled, what becomes of them is the model's" (
  rules: Rules,
  linked: List<(Entry, Place, Name, Spelling)>,
) {
  entries = linked.flat_map(((target, place, name, spelling)) => {
    [target, Entry { place, name, thing: :spelled_link(0, spelling) }].map(entry => copy entry)
  })

  check_tree(Tree.new(rules, entries, []), rules)
}
