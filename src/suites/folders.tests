// Renames or replaces a sheet's folder, or repoints a link to it, while a command is running.
import file_details
import io
import sim
import server/scenarios { CommandResult, main_host, power_loss, run_command }
import ../main {
  Progress, TestCommand, failure, interrupt, leave_in_journal, read_state, with_empty_disk,
  with_filled_sheet,
}

// What becomes of the name `current`. It leads to the sheet s, until it's lost or given to `other`.
type Switch = renamed | replaced | link_removed | link_repointed

fn Switch.prepare(self) {
  match self {
    :renamed | :replaced => io.rename("s", "current")
    :link_removed | :link_repointed => file_details.make_symlink("s", "current")
  }
}

fn Switch.make(self) {
  match self {
    :renamed | :replaced => io.rename("current", "s")
    :link_removed | :link_repointed => io.remove("current")
  }

  if self is :replaced { io.rename("other", "current") }
  if self is :link_repointed { file_details.make_symlink("other", "current") }
}

fn files_in(folder: Path) -> List<(Text, List<u8>)> {
  io.list_names(folder).map(name => (copy name, io.read("{folder}/{name}")))
}

// Runs the command with the switch before each of its file operations in turn, apart from the
// first, which opens the folder. If `cut` is given, the power fails that many changes later.
fn switch_at_each_step(command: Str, switch: Switch, cut: Int?) {
  others = files_in("other")
  own = files_in("s")
  before = read_state()
  undisturbed = run_command("s {command}")
  after = read_state()

  var operation = 2
  loop {
    io.remove_tree("s")
    io.make_folders("s")
    for (name, contents) in own { io.save("s/{name}", contents) }

    switch.prepare()
    (result, switched) = sim.pause_at_file_operation(
      operation,
      1m,
      () => run_command("current {command}"),
      _ => {
        switch.make()
        main_host().edit_disk(disk => { disk.power_loss_after = cut else -1 })
      },
    )
    if switched is none { return }

    if cut is none { expect result == undisturbed } else { power_loss() }
    if switch is :replaced { io.rename("current", "other") }
    if switch is :link_repointed { io.remove("current") }
    expect not io.exists("current") and files_in("other") == others

    seen = read_state()
    expect seen == after or (seen == before and result.exit_code != 0)
    operation += 1
  }
}

type Cut = Int where 0 <= it <= 20

test "a command keeps to the sheet that it opened, whatever happens to the folder's name" (
  command: TestCommand,
  switch: Switch,
  earlier: Progress?,
  other_has_journal: Bool,
  cut: Cut?,
) with scenarios {
  set_time_limit(5m)
  with_filled_sheet(() => {
    if earlier is some(progress) { interrupt("s set A1 journaled", progress) }
    expect run_command("other init") == CommandResult {}
    if other_has_journal { leave_in_journal("other set A1 kept") }
    switch_at_each_step(command.arguments.trim_prefix("s "), switch, cut)
  })
}

test "so does init, which only succeeds if it has made a whole sheet" with scenarios {
  switch = each(Switch.replaced, Switch.link_repointed)
  operation = each(1..=80)
  with_empty_disk(() => {
    expect run_command("other init") == CommandResult {}
    others = files_in("other")
    io.make_folders("s")
    switch.prepare()
    (result, switched) = sim.pause_at_file_operation(
      operation,
      1m,
      () => run_command("current init"),
      _ => switch.make(),
    )
    if operation == 80 { expect switched is none }  // So no operation was left out.
    if switched is none { return }

    expect files_in("current") == others
    if result == CommandResult {} {
      expect files_in("s") == others
    } else {
      expect result == failure(1, "there's already a sheet in this folder") and files_in("s") == []
    }
  })
}
