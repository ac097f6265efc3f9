// The helpers that the suites in suites/ share. They run the real main on a simulated machine, with
// a sheet in the folder s.
import server/scenarios { CommandResult, read_file_bytes, run_command, write_file }

pub fn with_empty_disk(scene: fn()) { scenarios.run(main, autostart: false, scene) }

// With these, a few cells are enough to split the tiles and the pages.
const tiny_sizes = "--tile-cells 4 --page-runs 2"

// `sizes` has the options for `init`.
pub fn with_sheet(sizes: Str = tiny_sizes, scene: fn()) {
  with_empty_disk(() => {
    ok("init {sizes}")
    scene()
  })
}

// Runs a command that has to succeed, and returns what it prints.
pub fn output(command: Str, input: Str = "") -> Text {
  result = run_command("s {command}", input: input)
  expect result.exit_code == 0 and result.stderr == ""
  result.stdout
}

pub fn ok(command: Str, input: Str = "") { expect output(command, input) == "" }

pub fn values(window: Str = "") -> Text { output("show {window} --format csv") }

pub fn failure(exit_code: u8, message: Str) -> CommandResult {
  CommandResult { exit_code, stderr: "sheet: {message}\n" }
}

pub fn page_file() -> List<u8> { read_file_bytes("s/sheet.pages") else panic("no page file") }

pub fn journal_file() -> List<u8> { read_file_bytes("s/sheet.journal") else panic("no journal") }

// One of each kind of command, for the sheet that `with_filled_sheet` makes.
pub table TestCommand | arguments: Str {
  set                 | "s set B2 x"
  paste               | "s paste B2 block"
  clear               | "s clear A1:B3"
  insert              | "s insert B"
  move                | "s move 1 3"
  sort                | "s sort 1: B:desc"
  delete              | "s delete A"
  trim                | "s trim"
  name                | "s name mass B1:B3"
  unname              | "s unname first"
  show                | "s show"
}

pub fn with_filled_sheet(scene: fn()) {
  with_sheet(() => {
    write_file("block", "1,2,3\n4,5,6\n7,8,9\n")
    ok("paste A1", "a,b,c\nd,e,f\ng,h,i\n")
    ok("name first A1:C1")
    ok("set D4 ''")  // This leaves trim something to take off.
    scene()
  })
}

// Between them, these print all that a user can see of the sheet.
pub const state: List<Text> = ["s show", "s names", "s check"]

pub fn read_state() -> List<CommandResult> { state.map(command => run_command(command)) }

pub fn is_damage_report(result: CommandResult) -> Bool {
  result.exit_code == 3
    and result.stdout == ""
    and result.stderr.starts_with("sheet: the sheet is damaged, in the ")
}

// Runs a change on a disk that fills up once the journal has been saved.
pub fn leave_in_journal(command: Str) {
  Disk.resize.answer_next(:failed(:full))
  result = run_command(command)
  expect result.exit_code == 0 and result.stderr.contains("only in the journal")
}

// How far an earlier run got with copying its journal into the page file.
pub type Progress = not_begun | half_copied | header_torn | all_copied

// Leaves the journal of a change that the user was told is saved.
pub fn interrupt(command: Str, progress: Progress) {
  before = page_file()
  leave_in_journal(command)
  saved = journal_file()

  // A change that's refused still finishes the copy first.
  expect run_command("s unname absent").exit_code == 1
  after = page_file()
  write_file("s/sheet.journal", saved)
  write_file("s/sheet.pages", match progress {
    :not_begun => before
    :half_copied => concat([after[..after.size / 2], before[min(after.size / 2, before.size)..]])
    :header_torn =>
      concat([after[..100], before[100..journal.page_bytes], after[journal.page_bytes..]])
    :all_copied => after
  })
}
