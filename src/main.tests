// These tests run the real main on a simulated machine, with a sheet in the folder s.
import server/scenarios { CommandResult, read_file_bytes, run_command, start_command, write_file }

// The tiles and pages are tiny, so that a few cells are enough to split them.
fn with_sheet(scene: fn()) {
  scenarios.run(main, autostart: false, () => {
    ok("init --tile-cells 4 --page-runs 2")
    scene()
  })
}

// Runs a command that has to succeed, and returns what it prints.
fn output(command: Str, input: Str = "") -> Text {
  result = run_command("s {command}", input: input)
  expect result.exit_code == 0 and result.stderr == ""
  result.stdout
}

fn ok(command: Str, input: Str = "") { expect output(command, input) == "" }

fn values(window: Str = "") -> Text { output("show {window} --format csv") }

fn failure(exit_code: u8, message: Str) -> CommandResult {
  CommandResult { exit_code, stderr: "sheet: {message}\n" }
}

test "values are kept as typed, and shown in a table" with scenarios {
  with_sheet(() => {
    expect output("show") == ""
    ok("set A1 -0.50")
    ok("set B1 日本")
    ok("set C2 'two\nlines'")
    ok("set A3 007")
    expect output("show")
      == "   A      B     C\n1  -0.50  日本\n2               two\u{fffd}lines\n3  007\n"
    ok("set A1 ''")
    expect output("show A1:B1") == "   A  B\n1     日本\n"
    expect output("show Z9:AA10") == "    Z  AA\n 9\n10\n"
  })
}

test "blocks are pasted, cleared and printed" with scenarios {
  with_sheet(() => {
    ok("paste A1", "plant,mass,note\np1,1.50,\"wilted, dry\"\np2,2.25\n")
    ok("paste B3 --format tsv", "2,5\tredone\n")
    expect values() == "plant,mass,note\np1,1.50,\"wilted, dry\"\np2,\"2,5\",redone\n"
    expect output("show B:C --format tsv") == "mass\tnote\n1.50\twilted, dry\n2,5\tredone\n"
    expect values("B3:D4") == "\"2,5\",redone,\n,,\n"

    ok("clear 1")
    ok("clear C2:Z99")
    expect values() == ",,\np1,1.50,\np2,\"2,5\",\n"
  })
}

test "a block that can't be read changes nothing" with scenarios {
  with_sheet(() => {
    expect run_command("s paste A1", input: "a\n\"b")
      == failure(2, "the block can't be read: a quote isn't closed, on line 2")
    expect run_command("s paste A1", input: [0xff]) == failure(2, "the block isn't UTF-8")
    expect run_command("s paste A1 absent") == failure(2, "absent: no such file or folder")
    ok("paste B2", "")
    expect values() == ""
  })
}

test "lines are inserted, moved and deleted" with scenarios {
  with_sheet(() => {
    ok("paste A1", "a,b,c\nd,e,f\n")
    ok("insert B:C")
    ok("insert 3")
    expect values() == "a,,,b,c\nd,,,e,f\n,,,,\n"
    ok("move D:E A")
    ok("move 1 3")
    expect values() == "e,f,d,,\n,,,,\nb,c,a,,\n"
    ok("delete 2")
    ok("delete C:D")
    expect values() == "e,f,\nb,c,\n"
  })
}

test "a deleted column's contents don't come back in a new one" with scenarios {
  with_sheet(() => {
    ok("paste A1", "a,gone\nb,gone\n")
    ok("delete B")
    ok(each("insert B", "set B1 ''"))
    expect values() == "a,\nb,\n"
  })
}

test "lines that aren't there are refused" with scenarios {
  with_sheet(() => {
    ok("paste A1", "a,b,c\n")
    edge = "that's past the edge of the sheet, which has"
    for command in ["insert E", "delete C:D", "move D A", "move A:B C"] {
      expect run_command("s {command}") == failure(1, "{edge} 3 columns")
    }

    expect run_command("s delete 2") == failure(1, "{edge} 1 row")
    expect run_command("s move A 1") == failure(2, "a column can't be moved to a row")
    expect run_command("s insert 1:1152921504606846976")
      == failure(1, "the sheet has no identities left for that many new lines")
    expect values() == "a,b,c\n"
  })
}

test "a named range follows its cells" with scenarios {
  with_sheet(() => {
    ok("paste A1", "a,b,c,d\ne,f,g,h\n")
    ok("name week1 B1:C2")
    ok("name corner A1")
    ok("insert 1")
    ok("insert D")
    ok("insert C")
    expect output("names") == "corner  A2\nweek1   B2:D3\n"
    expect values("week1") == "b,,c\nf,,g\n"

    ok("move B F")
    ok("move A B")
    expect output("names") == "corner  B2\nweek1   columns A,C,F of rows 2:3\n"
    expect output("show week1") == "   A  C  F\n2     c  b\n3     g  f\n"

    ok("delete 2")
    ok("insert 2")
    expect output("names") == "corner  (deleted)\nweek1   columns A,C,F of rows 3\n"
    expect run_command("s show corner") == failure(1, "all the cells of corner have been deleted")

    ok("clear week1")
    expect values("3") == ",e,,,h,\n"
    ok("name week1 B3")
    ok("unname corner")
    expect output("names") == "week1  B3\n"
    expect run_command("s {each("show", "clear", "unname")} corner")
      == failure(1, "no range is named corner (a column's letters are capitals)")
  })
}

// Returns each tile's form and number of cells.
fn tile_forms() -> Text {
  output("tiles").lines()[1..].map(line => line.words().list()[..2].join(" ")).join(", ")
}

test "tiles change form, split and merge, and the values stay" with scenarios {
  with_sheet(() => {
    ok("paste A1", "1.0,,\n,,007\n")
    expect tile_forms() == "sparse 2"
    ok("set B1 x")
    expect tile_forms() == "dense 3"
    ok("paste A2", "y,z")
    expect tile_forms() == "dense 4, dense 1"
    expect output("check") == "ok: 2 rows, 3 columns, 5 values in 2 tiles\n"
    expect values() == "1.0,x,\ny,z,007\n"
    ok("clear B")
    ok("clear A2")
    expect tile_forms() == "sparse 2"
    expect values() == "1.0,,\n,,007\n"
  })
}

fn page_file() -> List<u8> { read_file_bytes("s/sheet.pages") else panic("no page file") }

test "a damaged file is reported, or else the damage was in unused bytes" with scenarios {
  with_sheet(() => {
    ok("paste A1", "a,b,c\nd,e,f\n")
    ok("name all A1:C2")
    intact = page_file()
    var reported = 0
    for at in 0..intact.size by 29 {
      var flipped = copy intact
      flipped[at] ^= 0x10
      for damaged in [flipped, copy intact[..at + 1]] {
        write_file("s/sheet.pages", damaged)
        shown = run_command("s show all --format csv")
        expect run_command("s check").exit_code == shown.exit_code
        if shown != CommandResult { stdout: "a,b,c\nd,e,f\n" } {
          expect shown.exit_code == 3 and shown.stdout == ""
          expect shown.stderr.starts_with("sheet: the sheet is damaged, in the ")
          reported += 1
        }
      }
    }

    expect reported > intact.size / 29
  })
}

test "a long window repeats its labels" with scenarios {
  with_sheet(() => {
    ok("set A256 x")
    ok("set A257 y")
    expect output("show").ends_with("255\n256  x\n     A\n257  y\n")
  })
}

test "a sheet has to be created, and only once" with scenarios {
  with_sheet(() => {
    no_sheet = failure(1, "there's no sheet in this folder; `init` creates one")
    expect run_command("other show") == no_sheet
    expect run_command("other set A1 x") == no_sheet
    expect run_command("s init") == failure(1, "there's already a sheet in this folder")
    expect run_command("s set 1A x").exit_code == 2
  })
}

test "a reader that goes away ends the tool with 141" with scenarios {
  with_sheet(() => {
    process = start_command("s show A1")
    process.close_output()
    expect process.wait_for_exit(1m) == 141
  })
}
