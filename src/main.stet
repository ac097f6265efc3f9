// sheet FOLDER COMMAND
//
// Each run opens the sheet in FOLDER, and either prints from it or makes one change to it.
import cli
import csv
import io
import system
import ./address { Address, Direction, Line, Lines, Name, Rectangle, SortKey, SortTarget, Target }
import ./axis
import ./blocks
import ./journal
import ./output
import ./pasting
import ./printing
import ./sheet { Sheet }
import ./store
import ./tile
import ./tile_tree

// The claims about `write_tile` and `apply` cover the whole program, as there's no way around them.
claim never uses tile.pack except [tile_tree.write_tile]
claim never uses io.File.write_at except [journal.PageFile.apply]
claim never uses io.File.resize except [journal.PageFile.apply]
claim never uses io.Folder.remove except [journal.PageFile.apply]
claim never uses journal.PageFile.apply except [journal.open, journal.PageFile.commit]
claim never uses io.Folder.save except [journal.PageFile.commit]

// A folder's name may be another's by the next call, so a sheet's files are only reached through a
// folder that's open, and only one is opened.
claim before open_folder(_, _) { not (open_folder returned _) }

claim never uses files except [
  read_block,
  open_folder,
  io.Folder.exists,
  io.Folder.lock,
  io.Folder.open,
  io.Folder.open_to_write,
  io.Folder.read,
  io.Folder.remove,
  io.Folder.save,
  io.Folder.save_new,
  io.Folder.sync,
  io.File.read_exact,
  io.File.resize,
  io.File.size,
  io.File.sync,
  io.File.write_at,
]

// No tile is saved in a form that `pack` didn't choose.
claim before store.Store.write<tile.Tile>(_, saved) {
  last tile.pack returned packed and identical(packed, saved)
}

// The page file's bytes are only read by the functions that compare them with a checksum, apart
// from a look at its first page to tell which file it is.
claim never uses io.File.read_exact except [journal.PageFile.read, journal.PageFile.first_page]

claim never uses journal.PageFile.first_page except [
  journal.PageFile.is_blank,
  journal.PageFile.is_foreign_to,
  journal.PageFile.commit,
]

claim never uses journal.PageFile.read except [store.Store.read_body, store.open]
claim never uses io.Folder.read except [journal.read_journal]

// A run saves at most one change, so it can't be half made.
claim before journal.PageFile.commit(_, _) { journal.PageFile.commit never called }

// A run opens the sheet at most once, and only prints in the way that doesn't wait for a reader.
claim before journal.open(_, _) { journal.open never called }
claim never uses Stdout except [output.print, cli.read, cli.report]

// Keeps a sheet of measurements in a folder.
data Options { folder: cli.File, command: Command }

type Command =
  | init(Tuning)  // create an empty sheet
  | set(cell: Address, value: cli.AnyText)  // put a value in one cell
  | paste(corner: Address, file: cli.File?, Pasting)  // paste a block from a file or standard input
  | clear(window: Target)  // empty some cells
  | insert(lines: Lines)  // make empty rows or columns at these places
  | move(lines: Lines, to: Line)  // move rows or columns so that they begin at TO
  | sort(what: SortTarget, key: SortKeys)  // sort rows or columns, as in `sort 2: B C:desc`
  | delete(lines: Lines)  // delete rows or columns, and what's in them
  | trim  // take off the empty rows and columns past the last value or named cell
  | name(name: Name, cells: Rectangle)  // name some cells
  | unname(name: Name)  // forget a name, and keep its cells
  | names  // list the names, and where their cells are now
  | show(window: Target?, Showing)  // print some cells, or the whole sheet
  | tiles  // list the tiles, with the form and place of each
  | check  // read the whole sheet, and report any damage

type SortKeys = List<SortKey> where it.size > 0

data Pasting {
  format: blocks.Format = :csv,
  quotes: blocks.Quotes?,  // whether a " is an ordinary character, or may enclose a field
}

data Showing {
  format: blocks.Format?,  // print just the values, in place of a table
}

data Tuning {
  tile_cells: tile_tree.Capacity = 1024,  // split a tile that has more cells than this
  page_runs: axis.Capacity = 128,         // split a page of the order that has more runs than this
}

Options is cli.Cli { folder as "FOLDER", command as "COMMAND" }
Pasting is cli.Cli { format as "--format", quotes as "--quotes" }
Showing is cli.Cli { format as "--format" }

// The input can't be used. The message says why.
data BadInput { message: Text }

const refused = 1
const bad_usage = 2
const file_trouble = 3
const closed_pipe = 141

fn run(folder: Path, command: Command) {
  claim if command is :insert(_) | :move(_, _) | :sort(_, _) { tile_tree.write_tile never called }
  claim if command is :names | :show(_, _) | :tiles | :check {
    journal.PageFile.commit never called
  } else {
    fails or journal.PageFile.commit returned _
  }

  match command {
    :init(tuning) =>
      save(sheet.create(open_folder(folder, :create), tuning.tile_cells, tuning.page_runs))
    :set(cell, argument) => {
      value = system.raw_name_bytes(argument.text()).into_text()
        else fail BadInput { message: "the value isn't UTF-8" }
      change(folder, (edit opened) => opened.set(cell, value))
    }
    :paste(corner, file, options) => {
      // The folder is opened before the input, which may be slow to come. If that fails, it's tried
      // again later, so that a bad block is reported first.
      early: io.Folder? = open_folder(folder, :write) catch _ { none }

      // The input is read before the sheet is locked, since it may be a `show` of the same sheet.
      block = read_block(file?.path(), options)
      target = early else open_folder(folder, :write)
      change_in(target, (edit opened) => pasting.paste(edit opened, block, corner))
    }
    :clear(target) => change(folder, (edit opened) => opened.clear(opened.window(target)))
    :insert(lines) => change(folder, (edit opened) => opened.insert(lines))
    :move(lines, to) => {
      if to.direction != lines.direction {
        fail BadInput {
          message: "a {lines.direction.noun} can't be moved to a {to.direction.noun}",
        }
      }

      change(folder, (edit opened) => opened.move(lines, to.position))
    }
    :sort(target, keys) => {
      direction = sort_direction(target, keys)
      change(folder, (edit opened) => opened.sort(direction, opened.lines(target, direction), keys))
    }
    :delete(lines) => change(folder, (edit opened) => opened.delete(lines))
    :trim => change(folder, (edit opened) => opened.trim())
    :name(name, cells) => change(folder, (edit opened) => opened.name(name, cells))
    :unname(name) => change(folder, (edit opened) => opened.unname(name))
    :names => print(folder, (opened, add) => add(printing.names_table(opened)))
    :show(target, showing) =>
      print(folder, (opened, add) => show(opened, target, showing.format, add))
    :tiles => print(folder, (opened, add) => add(printing.tiles_table(opened)))
    :check => print(folder, (opened, add) => add(printing.check_report(opened)))
  }
}

// Returns whether it's rows or columns that move.
fn sort_direction(target: SortTarget, keys: SortKeys) -> Direction {
  across = keys[0].line.direction
  if keys.any(key => key.line.direction != across) {
    fail BadInput { message: "the keys have to be all columns or all rows" }
  }

  if target.direction() == across {
    fail BadInput { message: "{across.name} can't be sorted by a {across.noun}" }
  }

  across.other()
}

fn read_block(file: Path?, options: Pasting) -> blocks.Block {
  input = io.reader_or_stdin(file).read_all() catch error {
    fail BadInput { message: "{error.unquoted()}" }
  }

  text = input.utf8() else fail BadInput { message: "the block isn't UTF-8" }
  blocks.parse(text, options.format, options.quotes)
}

fn show(opened: Sheet, target: Target?, format: blocks.Format?, add: fn([u8]) fails io.Error) {
  window = opened.window(target else :cells(opened.extent()))
  if format is some(chosen) {
    printing.print_block(opened, window, chosen, add)
  } else {
    printing.print_table(opened, window, add)
  }
}

fn open_folder(path: Path, access: journal.Access) -> io.Folder {
  claim never uses files except [
    io.Folder.open_to_read,
    io.Folder.open_to_edit,
    io.Folder.open_or_create,
  ]

  match access {
    :read => io.Folder.open_to_read(path)
    :write => io.Folder.open_to_edit(path)
    :create => io.Folder.open_or_create(path)
  } catch io.Error(error) {
    if error.reason is :missing and access is not :create { fail sheet.Refusal.no_sheet }
    fail error
  }
}

// The sheet is locked until its output has been made, and not until that has been read.
fn print<E>(folder: Path, describe: fn(Sheet, fn([u8]) fails io.Error) fails E) {
  output.print(add => describe(sheet.open(open_folder(folder, :read), :read), add))
}

fn change<E>(folder: Path, edit_sheet: fn(edit Sheet) fails E) {
  change_in(open_folder(folder, :write), edit_sheet)
}

// Saves all of the edit, or none of it if it fails.
fn change_in<E>(take folder: io.Folder, edit_sheet: fn(edit Sheet) fails E) {
  var opened = sheet.open(folder, :write)
  edit_sheet(edit opened)
  save(opened)
}

fn save(take changed: Sheet) {
  // This mustn't look like a failure, or the user would make the change a second time.
  if changed.save() is :journaled(cause) {
    io.print_error("sheet: the change is saved, but only in the journal so far: {cause.unquoted()}")
  }
}

fn refusal_message(refusal: sheet.Refusal) -> Text {
  match refusal {
    :no_sheet => "there's no sheet in this folder; `init` creates one"
    :already_exists => "there's already a sheet in this folder"
    :too_far => "that reaches past the last line that a sheet can have"
    :unknown_name(name) => "no range is named {name} (a column's letters are capitals)"
    :range_deleted(name) => "all the cells of {name} have been deleted"
    :past_the_edge(direction, line_count) => {
      lines = line_count.with_noun(direction.noun, direction.name)
      "that's past the edge of the sheet, which has {lines}"
    }
  }
}

fn report(exit_code: u8, message: Str) -> u8 {
  io.report(exit_code, "sheet: {system.unquoted_line(message)}")
}

fn main() -> u8 {
  options = cli.read<Options>("sheet") catch e { return cli.report(e) }
  run(options.folder.path(), options.command) catch failure {
    return match failure {
      sheet.Refusal(refusal) => report(refused, refusal_message(refusal))
      axis.OutOfIds(_) =>
        report(refused, "the sheet has no identities left for that many new lines")
      BadInput(input) => report(bad_usage, input.message)
      csv.ParseError(error) => report(bad_usage, "the block can't be read: {error}")
      blocks.AmbiguousQuote(quote) => report(
        bad_usage,
        "the quote on line {quote.line} may be a ditto mark; add `--quotes plain` if every quote is "
          + "an ordinary character, or `--quotes enclose` if it opens a field",
      )
      journal.Damage(damage) => report(file_trouble, "the sheet is damaged, in {damage.part}")
      journal.Unconfirmed(unconfirmed) => report(
        file_trouble,
        "the change may have been made, so look before you repeat it: {unconfirmed.cause.unquoted()}",
      )
      io.Error { reason: :closed, .. } => closed_pipe
      io.Error(error) => report(file_trouble, "{error.unquoted()}")
    }
  }

  0
}
