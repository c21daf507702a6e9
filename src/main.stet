// donors [FILE] [--booked]
// donors FILE --book ID... | --book-all | --return ID [--broken NUMBER...] | --shelve SERIAL
//
// Reads a workshop as JSON, and prints the plan for it, or books, returns or shelves parts.
import cli
import io
import system
import ../donors
import ./saving

// Decides which donor machines to strip, and which repairs get their parts.
data Options {
  file: cli.FileOrDash?,  // the workshop as JSON, or else standard input
  book: List<Text>,       // book out this repair's parts, and save FILE
  book_all: Bool,         // book every repair that gets all its parts, and save FILE
  returning: Text?,       // put this booked repair and its parts back, and save FILE
  broken: List<Text>,     // with --return, mark one more part with this number as broken
  shelve: Text?,          // move what's left of this opened donor to the spares, and save FILE
  booked: Bool,           // list the parts that are booked out
}
  where at_most_one([book.size > 0, book_all, returning is not none, shelve is not none, booked]),
    "--book, --book-all, --return, --shelve and --booked can't be mixed",
    broken.is_empty() or returning is not none, "--broken needs --return"

Options is cli.Cli {
  file as "FILE"
  book as "--book ID"
  returning as "--return ID"
  broken as "--broken NUMBER"
  shelve as "--shelve SERIAL"
}

fn at_most_one(options: [Bool]) -> Bool { options.count(is_given => is_given) <= 1 }

fn Options.changes_file(self) -> Bool {
  @book.size > 0 or @book_all or @returning is not none or @shelve is not none
}

fn main() -> u8 {
  // Only `update` writes, and it saves a file whole or not at all.
  claim never uses files except [files.read, io.update]

  // Otherwise a second --return or --shelve would silently replace the first.
  options = cli.read<Options>("donors", reject_repeats: true) catch e { return cli.report(e) }
  if options.changes_file() {
    path = options.file?.path() else return cli.report(
      cli.invalid("donors", "to book, return or shelve, give a FILE to save")
    )

    return change_file(path, options)
  }

  source = io.reader_or_stdin(options.file?.path()).read_all() catch e {
    return io.report(2, "donors: {e}")
  }

  output = (if options.booked { booked_list(source) } else { work_sheet(source) }) catch e {
    return refuse("{e}")
  }

  io.write_stdout(output) catch e { return io.report(3, "donors: output was lost: {e}") }
  0
}

fn refuse(reason: Str) -> u8 { io.report(1, "donors: {system.unquoted_line(reason)}") }

fn work_sheet(source: [u8]) -> Text {
  entered = donors.read(source)
  donors.render(entered, donors.make_plan(entered))
}

fn booked_list(source: [u8]) -> Text { donors.render_booked(donors.read(source)) }

fn change_file(path: Path, options: Options) -> u8 {
  // Nothing is printed until the file is saved, so no part is pulled for a booking that was lost.
  claim before io.write_stdout(_) { io.update returned _ }

  // This is worked out before the update, so that a refusal needs nothing to be writable.
  source = read_real_file(path) catch e { return io.report(2, "donors: {e}") }
  proposed = changed(source, options) catch e { return refuse("{e}") }

  var output = ""
  io.update(path, now => {
    // Another run, or the owner's editor, may have saved it in the meantime.
    current = now else fail io.error(path, :missing)
    change = if current == source { proposed } else { changed(current, options) }
    output = change.output
    copy change.file.bytes
  }) catch e {
    return match e {
      // A name such as /dev/stdin can lead to a file, and yet not be replaced.
      io.Error(failure) if failure.reason is :invalid => io.report(2, "donors: {failure}")
      io.Error(failure) => io.report(3, "donors: the save failed: {failure}")
      else => refuse("{e}")
    }
  }

  io.write_stdout(output) catch e {
    return io.report(3, "donors: the file was saved, but output was lost: {e}")
  }

  0
}

// A pipe or a device could be read, but not saved.
fn read_real_file(path: Path) -> List<u8> {
  if io.stat(path) is some(found) and found.kind is not :file { fail io.error(path, :not_file) }
  io.read(path)
}

data Change { file: Text, output: Text }

fn changed(source: [u8], options: Options) -> Change {
  entered = donors.read(source)
  if options.returning is some(id) {
    returned = donors.take_back(entered, id, options.broken)
    file = saving.rewritten(source, returned.after)
    return Change { file, output: donors.render_return(returned) }
  }

  if options.shelve is some(serial) {
    shelving = donors.shelve(entered, serial)
    file = saving.rewritten(source, shelving.after)
    return Change { file, output: donors.render_shelving(shelving) }
  }

  booking = if options.book_all {
    donors.book_all(entered)
  } else {
    donors.book(entered, options.book)
  }

  Change {
    file: saving.rewritten(source, booking.after),
    output: donors.render_booking(entered, booking),
  }
}
