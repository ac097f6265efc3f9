// Leaves journals behind, makes the disk fail and runs commands at the same time. Each change has
// to happen completely or not at all.
import server/scenarios {
  CommandResult, check_all_or_nothing, check_concurrent, power_loss, read_file_bytes, remove_file,
  run_command, set_disk_fault, write_file,
}
import ../journal
import ../main {
  Progress, TestCommand, failure, interrupt, is_damage_report, journal_file, leave_in_journal, ok,
  output, page_file, read_state, state, values, with_empty_disk, with_filled_sheet, with_sheet,
}

test "whatever fails, a command happens completely or not at all" with scenarios {
  set_time_limit(5m)
  command = each(TestCommand.all.filter(which => which is not :show))
  with_filled_sheet(() => check_all_or_nothing(command.arguments, reads: state))
}

test "whatever fails, a sheet is created completely or not at all" with scenarios {
  with_empty_disk(() => check_all_or_nothing("s init", reads: state))
}

test "whatever fails, an earlier run's journal is finished and not lost" with scenarios {
  set_time_limit(5m)

  // One of these grows the page file, and the other shrinks it.
  earlier = each("s paste C3 block", "s delete B:C")
  progress = each(Progress.all)
  with_filled_sheet(() => {
    interrupt(earlier, progress)
    expect values("1:3")
      == if earlier.contains("paste") { "a,b,c,,\nd,e,f,,\ng,h,1,2,3\n" } else { "a,\nd,\ng,\n" }

    check_all_or_nothing("s move 1 3", reads: state)
  })
}

test "a change that grew the file lasts, though the page file's first sync failed" with scenarios {
  with_filled_sheet(() => {
    block = List.filled_by(100, row => "a{row},b{row},c{row}\n").join("")

    // The journal and its folder are synced before the page file is.
    set_disk_fault(:error_after(2), checks_next_run: false)
    pasted = run_command("s paste A1", input: block)
    expect pasted.exit_code == 0 and pasted.stderr.contains("only in the journal")
    set_disk_fault(:ok)

    ok("name last A100")
    power_loss()
    expect values() == block.replace("\n", ",\n")
    expect output("check").starts_with("ok")
  })
}

test "two commands at once act as if one ran after the other" (
  first: TestCommand,
  second: TestCommand,
) with scenarios {
  set_time_limit(5m)
  with_filled_sheet(() => check_concurrent(first.arguments, second.arguments, reads: state))
}

test "a journal that has lost its page file is reported, and is kept" with scenarios {
  with_sheet(() => {
    ok("paste A1", "a,b,c\nd,e,f\n")
    leave_in_journal("s set A1 x")
    pages = page_file()
    remove_file("s/sheet.pages")
    expect run_command("s {each("check", "show", "set A1 y", "init")}")
      == failure(3, "the sheet is damaged, in the page file, which is missing")

    write_file("s/sheet.pages", pages)
    expect values() == "x,b,c\nd,e,f\n"
  })
}

test "a backup that's put back beside a later journal isn't overwritten" with scenarios {
  with_sheet(() => {
    ok("paste A1", "a,b,c\nd,e,f\n")
    backup = page_file()
    ok("paste A1", "1,2,3\n4,5,6\n")
    leave_in_journal("s insert B")
    write_file("s/sheet.pages", backup)
    expect run_command("s {each("init", "insert A")}") == failure(
      3,
      "the sheet is damaged, in the page file, which isn't the one that the journal was made for",
    )

    remove_file("s/sheet.journal")
    expect values() == "a,b,c\nd,e,f\n"
  })
}

type History = List<TestCommand> where it.size <= 3
type PartOfPage = Int where 0 <= it < journal.page_bytes

// Runs the commands, and returns a backup from before and after each, with what it shows.
fn backups_through(history: History) -> List<(List<u8>, List<CommandResult>)> {
  var backups: List<(List<u8>, List<CommandResult>)> = [(page_file(), read_state())]
  for command in history {
    _ = run_command(command.arguments)
    backups.push((page_file(), read_state()))
  }

  backups
}

test "a journal is only used with the sheet as it was just before or after its change" (
  earlier: History,
  later: History,
  cut: PartOfPage,
  next: TestCommand,
) with scenarios {
  set_time_limit(5m)
  with_filled_sheet(() => {
    older = backups_through(earlier)
    interrupt("s set A1 journaled", :all_copied)
    saved = journal_file()
    newer = backups_through(later)
    own = [older[older.size - 1], newer[0]]

    headless: List<(List<u8>, List<CommandResult>)> = [([], []), (copy newer[0].0[..cut], [])]
    for (pages, shown) in older + newer + headless {
      write_file("s/sheet.pages", pages)
      write_file("s/sheet.journal", saved)
      seen = read_state()
      result = run_command(next.arguments)
      if is_damage_report(result) {
        expect not own.any(backup => backup.0 == pages)
        expect seen.all(each => is_damage_report(each))
        expect page_file() == pages and read_file_bytes("s/sheet.journal") == saved
      } else {
        expect own.any(backup => backup.1 == shown)
        expect seen == newer[0].1
      }
    }
  })
}

// Real builds saved these: a sheet with both forms of tile and a split order, and the journal of
// `set B2 2.15` in each layout so far. Don't make them again, as they stand for the users' files.
const saved_pages: [u8] = embed "../golden/plants.pages"
const saved_journals = embed "../golden/journals/"

test "the files that earlier builds saved can be read and changed" with scenarios {
  with_sheet(() => {
    write_file("s/sheet.pages", saved_pages)
    expect values() == "plant,day 3,day 7,,,,µm\np2,2.05,3.90,,leaf torn,,\np1,2.10,4.20,,,,\n"

    write_file("s/sheet.journal", saved_journals[each(0..saved_journals.size)].1)
    expect values("heights") == "2.15,3.90\n2.10,4.20\n"
    ok("insert C")
    expect values("heights") == "2.15,,3.90\n2.10,,4.20\n"
    expect output("check").starts_with("ok: 3 rows, 8 columns, 11 values")
  })
}
