// Damages the page file and the journal. Each command has to report that, or else not be affected.
import server/scenarios { CommandResult, read_file_bytes, run_command, write_file }
import ../journal
import ../main {
  TestCommand, failure, is_damage_report, journal_file, leave_in_journal, ok, page_file, read_state,
  with_filled_sheet, with_sheet,
}

test "a damaged file is reported, or else the damage was in unused bytes" with scenarios {
  with_sheet(() => {
    ok("paste A1", "a,b,c\nd,e,f\n")
    ok("name all A1:C2")
    intact = page_file()
    var reported = 0
    for at in 0..intact.size by 29 {
      var flipped = copy intact
      flipped[at] ^= 0x10
      for damaged in [flipped, copy intact[..at + 1]] {
        write_file("s/sheet.pages", damaged)
        shown = run_command("s show all --format csv")
        expect run_command("s check").exit_code == shown.exit_code
        if shown != CommandResult { stdout: "a,b,c\nd,e,f\n" } {
          expect shown.exit_code == 3 and shown.stdout == ""
          expect shown.stderr.starts_with("sheet: the sheet is damaged, in the ")
          reported += 1
        }
      }
    }

    expect reported > intact.size / 29
  })
}

test "a page file that's been cut to nothing is damaged, and isn't started afresh" with scenarios {
  with_sheet(() => {
    ok("set A1 x")
    write_file("s/sheet.pages", [])
    expect run_command("s {each("check", "show", "set A1 y", "init")}")
      == failure(3, "the sheet is damaged, in the header")
    expect page_file() == []
  })
}

test "a long window prints only whole rows before it reports damage" with scenarios {
  with_sheet(() => {
    rows = List.filled_by(300, row => "{row.zero_pad(100)}\n")
    ok("paste A1", rows.join(""))
    var pages = page_file()
    at = pages.find_bytes(rows[299].trim()) else panic("a value is saved as it is")
    pages[at] ^= 1
    write_file("s/sheet.pages", pages)

    shown = run_command("s show --format csv")
    expect shown.exit_code == 3 and shown.stdout == rows[..256].join("")
  })
}

// Returns the file with each page in turn changed, zeroed, swapped for the next, or cut off.
fn damaged_copies(intact: [u8]) -> List<List<u8>> {
  var copies = List<List<u8>>()
  for at in 0..intact.size by journal.page_bytes {
    end = at + journal.page_bytes
    next = end % intact.size
    for page in [
      concat([intact[at..at + 3], [intact[at + 3] ^ 1], intact[at + 4..end]]),
      List.filled(journal.page_bytes, u8(0)),
      copy intact[next..next + journal.page_bytes],
    ] {
      copies.push(concat([intact[..at], page, intact[end..]]))
    }

    copies.push(copy intact[..at])
  }

  copies
}

test "a change to a damaged sheet is refused, or else doesn't hide the damage" with scenarios {
  set_time_limit(5m)
  command = each(TestCommand.all.filter(which => which is not :show)).arguments
  with_filled_sheet(() => {
    intact = page_file()
    expect run_command(command) == CommandResult {}
    expected = read_state()

    var refusals = 0
    for damaged in damaged_copies(intact) {
      write_file("s/sheet.pages", damaged)
      result = run_command(command)
      if result == CommandResult {} {
        seen = read_state()
        for at, shown in seen { expect shown == expected[at] or is_damage_report(shown) }

        // If `check` passes, there's no damage left for another command to find.
        expect is_damage_report(seen[2]) or seen == expected
      } else {
        expect is_damage_report(result) and page_file() == damaged
        refusals += 1
      }

      expect read_file_bytes("s/sheet.journal") is none
    }

    // Every command reads the header and the root.
    expect refusals >= 8
  })
}

test "every command reports a damaged journal, and leaves both files alone" with scenarios {
  with_filled_sheet(() => {
    leave_in_journal("s set A1 x")
    pages = page_file()
    intact = journal_file()
    var flipped = copy intact
    flipped[intact.size / 2] ^= 1
    for damaged in [flipped, [], copy intact[..4], copy intact[..intact.size - 1]] {
      write_file("s/sheet.journal", damaged)
      for command in TestCommand.all {
        expect run_command(command.arguments) == failure(3, "the sheet is damaged, in the journal")
        expect page_file() == pages and read_file_bytes("s/sheet.journal") == damaged
      }
    }
  })
}
