// What each command does and prints, when nothing goes wrong with the files.
import csv
import server/scenarios { CommandResult, run_command, start_command }
import ../blocks
import ../helpers { Piece }
import ../main { failure, ok, output, page_file, values, with_sheet }

test "values are kept as typed, and shown in a table" with scenarios {
  with_sheet(() => {
    expect output("show") == ""
    ok("set A1 -0.50")
    ok("set B1 日本")
    ok("set C2 'two\nlines'")
    ok("set A3 007")
    expect output("show")
      == "   A      B     C\n1  -0.50  日本\n2               two\u{fffd}lines\n3  007\n"
    ok("set A1 ''")
    expect output("show A1:B1") == "   A  B\n1     日本\n"
    expect output("show Z9:AA10") == "    Z  AA\n 9\n10\n"
  })
}

test "blocks are pasted, cleared and printed" with scenarios {
  with_sheet(() => {
    ok("paste A1", "plant,mass,note\np1,1.50,\"wilted, dry\"\np2,2.25\n")
    ok("paste B3 --format tsv", "2,5\tredone\n")
    expect values() == "plant,mass,note\np1,1.50,\"wilted, dry\"\np2,\"2,5\",redone\n"
    expect output("show B:C --format tsv") == "mass\tnote\n1.50\twilted, dry\n2,5\tredone\n"
    expect values("B3:D4") == "\"2,5\",redone,\n,,\n"

    ok("clear 1")
    ok("clear C2:Z99")
    expect values() == ",,\np1,1.50,\np2,\"2,5\",\n"
  })
}

test "a column's missing value isn't a blank line in CSV" with scenarios {
  with_sheet(() => {
    ok("paste A1", "plant,soil,mass\np1,clay,1.5\np2\np3,,3.0\np4,,4.1\n")
    expect values("C") == "mass\n1.5\n\"\"\n3.0\n4.1\n"
    expect output("show C --format tsv") == "mass\n1.5\n\n3.0\n4.1\n"
    expect output("show C3") == "   C\n3\n"
    expect values("B3:C3") == ",\n"

    // With no columns left, a row has no cell to print.
    ok("delete A:C")
    expect values("1:2") == "\n\n"
  })
}

type Spelling = List<Piece> where it.size <= 3

test "any window reads back whole, in another CSV reader and in paste" (
  spellings: [[Spelling?; 2]; 3],
  is_one_column: Bool,
  format: blocks.Format,
) with scenarios {
  set_time_limit(5m)
  width = if is_one_column { 1 } else { 2 }
  grid =
    spellings.map(row => row[..width].map(cell => (cell else []).map(piece => piece.text).join("")))
  lines = grid.map(row => row.map(value => "\"" + value.replace("\"", "\"\"") + "\"").join(","))
  first_column = grid.map(row => copy row[..1])
  windows: List<(Text, List<List<Text>>)> = [
    ("", grid),
    ("A", first_column),
    ("2:3", copy grid[1..]),
    ("A1", copy first_column[..1]),
    ("A3:A4", [first_column[2], [""]]),
    ("C", [[""], [""], [""]]),
    ("first", first_column),
  ]

  with_sheet(() => {
    ok("paste A1 --quotes enclose", lines.join("\n"))
    ok("name first A1:A3")
    for (window, cells) in windows {
      // Like most readers, this one skips blank lines.
      expect csv.rows(values(window), ',') == cells

      ok("paste A11 --format {format} --quotes enclose", output("show {window} --format {format}"))
      last_column = if cells[0].size == 1 { "A" } else { "B" }
      expect csv.rows(values("A11:{last_column}{10 + cells.size}"), ',') == cells
      ok("delete 4:{10 + cells.size}")
      expect output("check").starts_with("ok: 3 rows, {width} column")
    }
  })
}

test "a block that can't be read changes nothing" with scenarios {
  with_sheet(() => {
    expect run_command("s paste A1", input: "a\n\"b")
      == failure(2, "the block can't be read: a quote isn't closed, on line 2")
    expect run_command("s paste A1", input: [0xff]) == failure(2, "the block isn't UTF-8")
    expect run_command("s paste A1 absent") == failure(2, "absent: no such file or folder")
    ok("paste B2", "")
    expect values() == ""
  })
}

fn ditto_refusal(line: Int) -> CommandResult {
  failure(
    2,
    "the quote on line {line} may be a ditto mark; add `--quotes plain` if every quote is an "
      + "ordinary character, or `--quotes enclose` if it opens a field",
  )
}

test "a ditto mark and an inch mark don't put a value in the wrong column" with scenarios {
  with_sheet(() => {
    block = "plant\tsoil\tpot\tmass\np2\t\"\t5\" pot\t2.25\n"
    expect run_command("s paste A1 --format tsv", input: block) == ditto_refusal(2)
    pasted = run_command("s paste A1 --format tsv --quotes enclose", input: block)
    expect values("C2") != "2.25\n"
    expect pasted.exit_code == 2 and pasted.stderr.contains("closing quote, on line 2")
    expect values() == ""
  })
}

test "ditto marks in two rows don't make them one row" with scenarios {
  with_sheet(() => {
    pasted = run_command("s paste A1", input: "p1,clay,1.5\np2,\",2.25\np3,\",3.0\n")
    expect values("C2") != "3.0\n"
    expect pasted == ditto_refusal(2)
    expect values() == ""
  })
}

test "a ditto mark's line is given, even if the block has other faults" with scenarios {
  with_sheet(() => {
    earlier = each("a\nb\n", "\"two\r\nlines\"\r\n", "\"a,b\" c\n\n")
    last = each(`"`, "\"\r\n", `x,",y`)
    expect run_command("s paste A1", input: earlier + last) == ditto_refusal(3)
  })
}

test "--quotes says how a block's quotes are read" with scenarios {
  with_sheet(() => {
    block = "plant\tsoil\tmass\np1\tclay\t1.5\np2\t\"\t\np3\t\"\t3.0\n"
    ok("paste A1 --format tsv --quotes plain", block)
    ok("paste A5 --quotes enclose", "p4,\", dry\",4.1\n")
    expect run_command("s paste A1 --format tsv", input: "p5\t\"\t\"\n") == ditto_refusal(1)
    expect run_command("s paste A1 --quotes {each("none", "auto", "''")}", input: "x").exit_code
      == 2
    expect values()
      == "plant,soil,mass\np1,clay,1.5\np2,\"\"\"\",\np3,\"\"\"\",3.0\np4,\", dry\",4.1\n"
  })
}

test "lines are inserted, moved and deleted" with scenarios {
  with_sheet(() => {
    ok("paste A1", "a,b,c\nd,e,f\n")
    ok("insert B:C")
    ok("insert 3")
    expect values() == "a,,,b,c\nd,,,e,f\n,,,,\n"
    ok("move D:E A")
    ok("move 1 3")
    expect values() == "e,f,d,,\n,,,,\nb,c,a,,\n"
    ok("delete 2")
    ok("delete C:D")
    expect values() == "e,f,\nb,c,\n"
  })
}

test "a deleted column's contents don't come back in a new one" with scenarios {
  with_sheet(() => {
    ok("paste A1", "a,gone\nb,gone\n")
    ok("delete B")
    ok(each("insert B", "set B1 ''"))
    expect values() == "a,\nb,\n"
  })
}

test "lines that aren't there are refused" with scenarios {
  with_sheet(() => {
    ok("paste A1", "a,b,c\n")
    edge = "that's past the edge of the sheet, which has"
    for command in ["insert E", "delete C:D", "move D A", "move A:B C"] {
      expect run_command("s {command}") == failure(1, "{edge} 3 columns")
    }

    expect run_command("s delete 2") == failure(1, "{edge} 1 row")
    expect run_command("s move A 1") == failure(2, "a column can't be moved to a row")
    expect run_command("s insert 1:1152921504606846976")
      == failure(1, "the sheet has no identities left for that many new lines")
    expect values() == "a,b,c\n"
  })
}

test "a named range follows its cells" with scenarios {
  with_sheet(() => {
    ok("paste A1", "a,b,c,d\ne,f,g,h\n")
    ok("name week1 B1:C2")
    ok("name corner A1")
    ok("insert 1")
    ok("insert D")
    ok("insert C")
    expect output("names") == "corner  A2\nweek1   B2:D3\n"
    expect values("week1") == "b,,c\nf,,g\n"

    ok("move B F")
    ok("move A B")
    expect output("names") == "corner  B2\nweek1   columns A,C,F of rows 2:3\n"
    expect output("show week1") == "   A  C  F\n2     c  b\n3     g  f\n"

    ok("delete 2")
    ok("insert 2")
    expect output("names") == "corner  (deleted)\nweek1   columns A,C,F of rows 3\n"
    expect run_command("s show corner") == failure(1, "all the cells of corner have been deleted")

    ok("clear week1")
    expect values("3") == ",e,,,h,\n"
    ok("name week1 B3")
    ok("unname corner")
    expect output("names") == "week1  B3\n"
    expect run_command("s {each("show", "clear", "unname")} corner")
      == failure(1, "no range is named corner (a column's letters are capitals)")
  })
}

test "a name and a table both follow an insert, a delete and a clear" with scenarios {
  with_sheet(sizes: "", () => {
    ok("paste A1", "plant,day 1,day 7,note\np1,1.50,4.20,torn\np2,1.35,3.90\np3,007,2.80,wet\n")
    ok("name heights B2:C4")
    ok("insert C")
    ok("delete 3")
    ok("clear D3:Z99")
    expect output("names") == "heights  B2:D3\n"
    expect output("show")
      == "   A      B      C  D      E\n"
        + "1  plant  day 1     day 7  note\n"
        + "2  p1     1.50      4.20   torn\n"
        + "3  p3     007\n"
  })
}

test "a new line joins every range that it's inside, and no other" with scenarios {
  with_sheet(() => {
    ok("name wide A1:D4")
    ok("name before A1:B2")
    ok("name inner B2:C3")
    ok("name after C3:D4")
    ok("insert C")
    ok("insert 3:4")
    expect output("names") == "after   D5:E6\nbefore  A1:B2\ninner   B2:D5\nwide    A1:E6\n"
  })
}

test "plants are sorted by group and mass, and a name follows them" with scenarios {
  with_sheet(() => {
    ok(
      "paste A1",
      "plant,group,mass\np10,salt,3.10\np2,Ctrl,NA\np1,ctrl,9.5,torn\np3,salt,\np9,salt,3.1\n"
        + "p4,ctrl,1.02e1\np5,salt,12\n",
    )
    ok("name tray1 A2:A4")
    ok("sort 2: B C:desc")
    expect values()
      == "plant,group,mass,\np4,ctrl,1.02e1,\np1,ctrl,9.5,torn\np2,Ctrl,NA,\np5,salt,12,\n"
        + "p10,salt,3.10,\np9,salt,3.1,\np3,salt,,\n"
    expect output("names") == "tray1  columns A of rows 3:4,6\n"

    ok("sort tray1 A:desc")
    ok("sort B:D 1:desc")
    expect values()
      == "plant,mass,group,\np4,1.02e1,ctrl,\np10,3.10,salt,\np2,NA,Ctrl,\np5,12,salt,\n"
        + "p1,9.5,ctrl,torn\np9,3.1,salt,\np3,,salt,\n"
    expect values("tray1") == "p10\np2\np1\n"
  })
}

test "a later key settles ties among empty cells too" with scenarios {
  with_sheet(() => {
    ok("paste A1", ",,a\n , ,b\n,1,c\n5,,d\n,,e\n ,2,f\n5.0,x,g\n")
    ok("sort 1: A:desc B:desc A")
    expect values("C") == "g\nd\nf\nc\na\nb\ne\n"
  })
}

test "a sort that's refused changes nothing" with scenarios {
  with_sheet(() => {
    ok("paste A1", "b,2,x\na,1,y\n")
    ok("name all A1:B2")
    ok("name gone C1:C2")
    ok("delete C")
    before = page_file()

    // A bad command line is reported first, even if a line, a name or the sheet is missing too.
    bad_keys = ["", "1:", "1: a", "1: A1", "1: A:", "1: A:B", "1: A:asc", "1: A:DESC", "1: :desc"]
    bad_pairs = ["1: A 1", "all 1 A", "absent A 1", "1:2 1", "9: 9", "A:B A", "Z: A:desc"]
    bad_targets = ["A1:B2 A", "A1 A", "A1: A", ":2 A", ": A", "0: A", "1:2: A", "all: A"]
    for arguments in bad_keys[..] + bad_pairs + bad_targets + ["9: Z A:desc:desc"] {
      expect run_command("s sort {arguments}").exit_code == 2
      expect run_command("other sort {arguments}").exit_code == 2
    }

    expect run_command("s sort 1: 1") == failure(2, "rows can't be sorted by a row")
    expect run_command("s sort all A 1")
      == failure(2, "the keys have to be all columns or all rows")

    edge = "that's past the edge of the sheet, which has"
    for arguments in ["1:3 A", "3: A", "4: A", "A: 3", "all 1 3:desc"] {
      expect run_command("s sort {arguments}") == failure(1, "{edge} 2 rows")
    }

    for arguments in ["B:C 1", "C: 1", "1 C", "all A C"] {
      expect run_command("s sort {arguments}") == failure(1, "{edge} 2 columns")
    }

    expect run_command("s sort gone {each("A", "1")}")
      == failure(1, "all the cells of gone have been deleted")
    expect run_command("s sort absent A")
      == failure(1, "no range is named absent (a column's letters are capitals)")
    expect page_file() == before
  })
}

test "trim takes off the empty edges, and keeps spacers and spaces" with scenarios {
  with_sheet(() => {
    ok("paste A1", "plant,,mass,,\np1,,1.50,,\n,,,,\np2,,, ,\n,,,,\n,,,,\n")
    ok("trim")
    expect values() == "plant,,mass,\np1,,1.50,\n,,,\np2,,, \n"

    ok("set H1000000000 ''")
    ok("move 2 7")
    ok("trim")
    expect values() == "plant,,mass,\n,,,\np2,,, \n,,,\n,,,\n,,,\np1,,1.50,\n"
    expect output("check").starts_with("ok: 7 rows, 4 columns, 6 values")
  })
}

test "trim goes by the sorted order, and then has nothing more to take off" with scenarios {
  with_sheet(() => {
    ok("paste A1", ",,,\n,,,\n,b,,2\n,,,\n,a,,1\n")
    ok("sort 1: B")
    ok("sort A: 1")
    ok("trim")
    expect values() == "1,a\n2,b\n"

    trimmed = page_file()
    ok("trim")
    expect page_file() == trimmed
    expect run_command("s trim A").exit_code == 2
  })
}

test "a sheet with no values is trimmed to nothing, and grows again" with scenarios {
  with_sheet(() => {
    ok("trim")
    ok("set C20000 mistake")
    ok(each("clear C20000", "delete C", "delete 20000", "delete A:C", "delete 1:20000"))
    ok("trim")
    expect output("show") == ""
    expect output("check") == "ok: 0 rows, 0 columns, 0 values in 0 tiles\n"

    ok("set B2 x")
    expect values() == ",\n,x\n"
  })
}

test "trim leaves a named range its empty cells, until they have no name" with scenarios {
  with_sheet(() => {
    ok("set A1 x")
    ok("name later B2:C3")
    ok("set F9 ''")
    ok("move 3 5")
    ok("trim")
    expect output("names") == "later  columns B:C of rows 2,5\n"
    expect values() == "x,,\n,,\n,,\n,,\n,,\n"

    ok("clear A1")
    ok("trim")
    expect values("later") == ",\n,\n"

    ok("unname later")
    ok("trim")
    expect output("check").starts_with("ok: 0 rows, 0 columns")
  })
}

test "a name whose cells have all been deleted doesn't stop trim" with scenarios {
  with_sheet(() => {
    ok("set A1 x")
    ok("name gone C3:D4")
    ok(each("delete C:D", "delete 3:4"))
    ok("trim")
    expect values() == "x\n"

    ok("set D4 ''")
    expect output("names") == "gone  (deleted)\n"
  })
}

// Returns each tile's form and number of cells.
fn tile_forms() -> Text {
  output("tiles").lines()[1..].map(line => line.words().list()[..2].join(" ")).join(", ")
}

test "tiles change form, split and merge, and the values stay" with scenarios {
  with_sheet(() => {
    ok("paste A1", "1.0,,\n,,007\n")
    expect tile_forms() == "sparse 2"
    ok("set B1 x")
    expect tile_forms() == "dense 3"
    ok("paste A2", "y,z")
    expect tile_forms() == "dense 4, dense 1"
    expect output("check") == "ok: 2 rows, 3 columns, 5 values in 2 tiles\n"
    expect values() == "1.0,x,\ny,z,007\n"
    ok("clear B")
    ok("clear A2")
    expect tile_forms() == "sparse 2"
    expect values() == "1.0,,\n,,007\n"
  })
}

test "a long window repeats its labels" with scenarios {
  with_sheet(() => {
    ok("set A256 x")
    ok("set A257 y")
    expect output("show").ends_with("255\n256  x\n     A\n257  y\n")
  })
}

test "a long range in pieces prints each of its rows once, in order" with scenarios {
  with_sheet(() => {
    ok("paste A1", List.filled_by(600, row => "v{row}\n").join(""))
    ok("name long A1:A600")

    // Two rows from outside the range cut it in three, on and around the ends of its bands.
    first_gap = each(1, 100, 255, 256, 257)
    second_gap = each(300, 513, 514)
    ok("paste A601", "outside\noutside\n")
    ok("move 601 {first_gap + 1}")
    ok("move 602 {second_gap + 1}")
    rows = List.filled_by(602, row => row).filter(row => row != first_gap and row != second_gap)

    expect values("long") == List.filled_by(600, row => "v{row}\n").join("")
    var expected = List<Text>()
    for number, row in rows {
      if number % 256 == 0 { expected.push("A") }
      expected.push("{row + 1} v{number}")
    }

    expect output("show long").lines().map(line => line.words().list().join(" ")) == expected
  })
}

test "sorted rows print just as if they had been pasted in that order" with scenarios {
  set_time_limit(2m)
  count = each(256, 768, 769, 2000)
  rows = List.filled_by(count, row => "p{row},{"x".repeat(row / 200 % 4)}\n")
  with_sheet(sizes: "", () => {
    ok("paste A1", List.filled_by(count, row => rows[row * 77 % count]).join(""))
    ok("set B3000 note")
    ok("sort 1: A")

    expect run_command("plain init") == CommandResult {}
    expect run_command("plain paste A1", input: rows.join("")) == CommandResult {}
    expect run_command("plain set B3000 note") == CommandResult {}
    for command in ["show", "show --format csv", "show B", "show A100:C4000 --format tsv"] {
      expect output(command) == run_command("plain {command}").stdout
    }
  })
}

test "a name that a sort has interleaved is shown from the largest tiles" with scenarios {
  with_sheet(sizes: "--tile-cells 1048576", () => {
    ok(
      "paste A1",
      "10,ctrl,1.50\n20,ctrl,\n30,ctrl,1.80\n10,salt,1.40\n20,salt,1.30\n30,salt,1.10\n",
    )
    ok("name ctrl A1:C3")
    ok("sort 1: A:desc")
    expect values("ctrl") == "30,ctrl,1.80\n20,ctrl,\n10,ctrl,1.50\n"
  })
}

test "a wide block with a short row lands in place" with scenarios {
  first = List.filled_by(1200, column => "{column % 3}").join(",")
  last = List.filled_by(1199, column => "{(column + 1) % 3},").join("") + "last"
  with_sheet(sizes: "", () => {
    ok("paste B2", "{first}\nshort\n{last}\n")
    expect values("ATC1:ATF4") == ",,,\n0,1,2,\n,,,\n1,2,last,\n"
  })
}

test "a sheet has to be created, and only once" with scenarios {
  with_sheet(() => {
    no_sheet = failure(1, "there's no sheet in this folder; `init` creates one")
    expect run_command("other show") == no_sheet
    expect run_command("other set A1 x") == no_sheet
    expect run_command("other trim") == no_sheet
    expect run_command("other paste A1", input: "a") == no_sheet
    expect run_command("other paste A1", input: `"a`).exit_code == 2
    expect run_command("s init") == failure(1, "there's already a sheet in this folder")
    expect run_command("s set 1A x").exit_code == 2
  })
}

test "a reader that goes away ends the tool with 141" with scenarios {
  with_sheet(() => {
    process = start_command("s show A1")
    process.close_output()
    expect process.wait_for_exit(1m) == 141
  })
}
