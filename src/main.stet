// donors [FILE] [--booked]
// donors FILE --book ID... | --book-all | --return ID [--broken NUMBER...] | --shelve SERIAL
//
// Reads a workshop as JSON, and prints the plan for it, or books, returns or shelves parts.
import cli
import io
import system
import ../donors
import ./saving

// Decides which donor machines to strip, and which repairs get their parts.
data Options {
  file: cli.FileOrDash?,  // the workshop as JSON, or else standard input
  book: List<Text>,       // book out this repair's parts, and save FILE
  book_all: Bool,         // book every repair that gets all its parts, and save FILE
  returning: Text?,       // put this booked repair and its parts back, and save FILE
  broken: List<Text>,     // with --return, mark one more part with this number as broken
  shelve: Text?,          // move what's left of this opened donor to the spares, and save FILE
  booked: Bool,           // list the parts that are booked out
}

Options is cli.Cli {
  file as "FILE"
  book as "--book ID"
  returning as "--return ID"
  broken as "--broken NUMBER"
  shelve as "--shelve SERIAL"
}

type Command = plan | list_booked | change(Change)

// The commands that save the file.
type Change = book(List<Text>) | book_all | take_back(id: Text, broken: List<Text>) | shelve(Text)

fn Options.command(self) -> Command {
  var given = List<Command>()
  if not @book.is_empty() { given.push(:change(:book(@book))) }
  if @book_all { given.push(:change(:book_all)) }
  if @returning is some(id) { given.push(:change(:take_back(id, @broken))) }
  if @shelve is some(serial) { given.push(:change(:shelve(serial))) }
  if @booked { given.push(:list_booked) }

  if given.size > 1 {
    fail cli.invalid("donors", "--book, --book-all, --return, --shelve and --booked can't be mixed")
  }

  if not @broken.is_empty() and @returning is none {
    fail cli.invalid("donors", "--broken needs --return")
  }

  given.pop() else :plan
}

fn main() -> u8 {
  // Only `update` writes, and it saves a file whole or not at all.
  claim never uses files except [files.read, io.update]

  // Otherwise a second --return or --shelve would silently replace the first.
  options = cli.read<Options>("donors", reject_repeats: true) catch e { return cli.report(e) }
  command = options.command() catch e { return cli.report(e) }
  match command {
    :plan => print_from(options.file, work_sheet)
    :list_booked => print_from(options.file, booked_list)
    :change(change) => {
      path = options.file?.path() else return cli.report(
        cli.invalid("donors", "to book, return or shelve, give a FILE to save")
      )

      change_file(path, change)
    }
  }
}

fn print_from<E: Shown>(file: cli.FileOrDash?, render: fn([u8]) -> Text fails E) -> u8 {
  source = io.reader_or_stdin(file?.path()).read_all() catch e {
    return io.report(2, "donors: {e}")
  }

  output = render(source) catch e { return refuse("{e}") }
  io.write_stdout(output) catch e { return io.report(3, "donors: output was lost: {e}") }
  0
}

fn refuse(reason: Str) -> u8 { io.report(1, "donors: {system.unquoted_line(reason)}") }

fn work_sheet(source: [u8]) -> Text {
  entered = donors.read(source)
  donors.render(entered, donors.make_plan(entered))
}

fn booked_list(source: [u8]) -> Text { donors.render_booked(donors.read(source)) }

fn change_file(path: Path, change: Change) -> u8 {
  // Nothing is printed until the file is saved, so no part is pulled for a booking that was lost.
  claim before io.write_stdout(_) { io.update returned _ }

  // This is worked out before the update, so that a refusal needs nothing to be writable.
  source = read_real_file(path) catch e { return io.report(2, "donors: {e}") }
  proposed = changed(source, change) catch e { return refuse("{e}") }

  var output = ""
  io.update(path, now => {
    // Another run, or the owner's editor, may have saved it in the meantime.
    current = now else fail io.error(path, :missing)
    made = if current == source { proposed } else { changed(current, change) }
    output = made.output
    copy made.file.bytes
  }) catch e {
    return match e {
      // A name such as /dev/stdin can lead to a file, and yet not be replaced.
      io.Error(failure) if failure.reason is :invalid => io.report(2, "donors: {failure}")
      io.Error(failure) => io.report(3, "donors: the save failed: {failure}")
      else => refuse("{e}")
    }
  }

  io.write_stdout(output) catch e {
    return io.report(3, "donors: the file was saved, but output was lost: {e}")
  }

  0
}

// A pipe or a device could be read, but not saved.
fn read_real_file(path: Path) -> List<u8> {
  if io.stat(path) is some(found) and found.kind is not :file { fail io.error(path, :not_file) }
  io.read(path)
}

// The text to save, and what to print once it's saved.
data Changed { file: Text, output: Text }

fn changed(source: [u8], change: Change) -> Changed {
  entered = donors.read(source)
  (output, after) = match change {
    :book(ids) => booking_made(entered, donors.book(entered, ids))
    :book_all => booking_made(entered, donors.book_all(entered))
    :take_back(id, broken) => {
      returned = donors.take_back(entered, id, broken)
      (donors.render_return(returned), returned.after)
    }
    :shelve(serial) => {
      shelving = donors.shelve(entered, serial)
      (donors.render_shelving(shelving), shelving.after)
    }
  }

  Changed { file: saving.rewritten(source, after), output }
}

fn booking_made(entered: donors.Workshop, take booking: donors.Booking) -> (Text, donors.Workshop) {
  (donors.render_booking(entered, booking), booking.after)
}
