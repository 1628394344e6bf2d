// Reads the data and writes the outputs, with every check that keeps the user's files safe.
// `read_and_check` and `write` have the checks in the order that they're made.
import file_details
import io
import system
import unix
import ./changes
import ./separators

pub table Output | option: Str {
  picture        | "--out"
  table          | "--table"
}

// Where an output goes. With no path, it's printed.
pub data Place { path: Path? }
pub data Places { picture: Place, table: Place? }

pub type Problem =
  | overwrites_data(Output)
  | other_kind_in_the_way(Output)
  | table_may_be_data
  | same_place

pub type Input { pub readonly bytes: List<u8>, origin: Origin }

data Origin {
  stat: system.Stat?,  // What the data is read from, if that was named or redirected.
  // Whether the data could have come from any file. Messages and README.md call that piped.
  is_hidden: Bool,
  may_keep_waiting: Bool,  // Whether it may be a pipe, which waits for its writer.
}

const standard_output: Path = "/dev/stdout"

// A save to one of these adds to the stream, even if the shell has aimed that at a file.
const streams: List<Text> = ["/dev/stdout", "/dev/stderr", "/dev/fd/1", "/dev/fd/2"]

// With no file, it reads standard input.
pub fn read_and_check(file: Path?, places: Places) -> Input {
  claim if succeeds { was_found(result.origin, file) }
  claim if succeeds and result.origin.stat?.kind != :file { result.origin.is_hidden }

  // Each place was compared with the data's file.
  claim if succeeds and result.origin.stat is some(data) {
    was_kept_from(data, places.picture)
      and if places.table is some(table) { was_kept_from(data, table) }
  }

  // If the data could be from any file, the table replaces only an empty one.
  claim if succeeds and result.origin.is_hidden and places.table?.path is some(target) {
    was_vacant(target)
  }

  // Nobody waits on a pipe for a picture that can't be saved.
  claim before io.reader_or_stdin(_) {
    any find_origin(_, _) returned origin {
      if file is none or (origin.stat is some(data) and data.kind != :file) {
        any refuse_to_replace(place, output, judged) returned _ {
          identical(place, places.picture) and output == :picture and judged.is_hidden
        }
      }
    }
  }

  redirected = if file is none { io.open_stdin() } else { none }
  origin = find_origin(file, redirected)

  // Before the data is read. The second check is made again below, and only saves a wait here.
  refuse_to_overwrite_data(places.picture, :picture, origin)
  if origin.may_keep_waiting { refuse_to_replace(places.picture, :picture, origin) }

  bytes = if redirected is some(opened) { opened.read_all() } else { read_in_order(file) }

  // Afterward, since the command that fills a pipe may have filled a file too.
  if places.table is some(table) {
    refuse_to_overwrite_data(table, :table, origin)
    refuse_to_share(places.picture, table)
    refuse_to_replace(table, :table, origin)
  }

  refuse_to_replace(places.picture, :picture, origin)
  Input { bytes, origin }
}

// Whichever is printed comes last, so that nothing is printed if the other can't be saved.
pub fn write(places: Places, svg: Str, table_lines: fn() -> List<Text>) {
  out = places.picture.path
  if out is not none { io.save_or_print(out, add => add(svg)) }
  if places.table is some(table) {
    // A link that led nowhere at the start may lead to the picture now.
    refuse_to_share(places.picture, table)
    lines = table_lines()
    io.save_or_print(table.path, add => for line in lines { add(line) })
  }

  if out is none { io.save_or_print(out, add => add(svg)) }
}

// `redirected` is the file behind standard input, after `< data.csv`.
fn find_origin(file: Path?, redirected: io.File?) -> Origin {
  if redirected is some(opened) {
    stat = opened.stat()
    is_hidden = hides_origin(stat, file_details.metadata_of(opened))
    return Origin { stat, is_hidden, may_keep_waiting: false }
  }

  named = file else return Origin { stat: none, is_hidden: true, may_keep_waiting: true }

  // If it's missing, reading it will say so.
  stat = io.stat(named) else return Origin { stat: none, is_hidden: true, may_keep_waiting: false }
  is_hidden = hides_origin(stat, file_details.metadata(named, follow: true))
  Origin { stat, is_hidden, may_keep_waiting: is_hidden }
}

// A pipe doesn't say where its data came from. Nor does the temporary file that a shell fills for a
// long `<<<` or `<<`, which is known by having no name.
fn hides_origin(source: system.Stat, details: unix.Metadata?) -> Bool {
  source.kind != :file or details?.links == 0
}

fn read_in_order(file: Path?) -> List<u8> {
  input = io.reader_or_stdin(file)
  input.read_all()
}

fn refuse_to_overwrite_data(place: Place, output: Output, origin: Origin) {
  claim if succeeds and origin.stat is some(data) { was_kept_from(data, place) }

  data = origin.stat else return

  // It's fine to read from a terminal and print to it.
  if place.path is none and data.kind != :file { return }
  if io.stat(place.path else standard_output) is some(existing) and existing.is_same_file(data) {
    fail Problem.overwrites_data(output)
  }
}

// An output may replace nothing but its own kind, and a table only if that can't be the data.
fn refuse_to_replace(place: Place, output: Output, origin: Origin) {
  claim if succeeds and origin.is_hidden and place.path is some(target) {
    was_vacant(target) or (output == :picture and is_picture(target) returned true)
  }

  path = place.path else return
  if not is_occupied(path, origin) { return }
  is_own_kind = match output {
    :picture => is_picture(path)
    :table => is_table(path)
  }

  if not is_own_kind { fail Problem.other_kind_in_the_way(output) }
  if output == :table and origin.is_hidden { fail Problem.table_may_be_data }
}

// The table would replace the picture, or be mixed up with it. Neither file has to exist yet.
fn refuse_to_share(picture: Place, table: Place) {
  (svg, csv) = (picture.path else standard_output, table.path else standard_output)
  if svg.display() == "/dev/null" or csv.display() == "/dev/null" { return }
  is_shared = if io.stat(svg) is none and io.stat(csv) is none {
    io.is_within(svg, csv) and io.is_within(csv, svg)
  } else {
    io.is_same_file(svg, csv)
  }

  if is_shared { fail Problem.same_place }
}

// Whether a save to this path could harm something that's there.
fn is_occupied(path: Path, origin: Origin) -> Bool {
  claim if succeeds and not result {
    was_vacant(path) or (streams.has(path.display()) and not origin.is_hidden)
  }

  // Adding to a stream is harmless, unless it leads to the file behind the pipe.
  if streams.has(path.display()) and not origin.is_hidden { return false }
  existing = io.stat(path) else return false
  existing.kind == :folder or (existing.kind == :file and existing.size > 0)
}

fn is_picture(path: Path) -> Bool {
  claim never uses files except [files.read]
  claim every contents: List<u8> {
    if succeeds and result and io.holds(path.display(), contents) { contents.starts_with("<svg ") }
  }

  opening = "<svg "
  file = io.open(path)
  if not (file.read_exact(0, opening.size) is some(start) and start == opening.bytes) {
    return false
  }

  // A header can start that way too.
  whole = file.read_all()
  whole.trim_end().ends_with(">") and not separators.could_be_data(whole)
}

fn is_table(path: Path) -> Bool {
  io.read(path).into_text() is some(text) and changes.is_table(text)
}

// What main.stet claims of every save, in terms of the calls that came before it.

pub spec fn is_checked_place(path: Path?) -> Bool {
  any read_and_check(_, places) returned _ {
    identical(places.picture.path, path)
      or (places.table is some(table) and identical(table.path, path))
  }
}

pub spec fn is_free_or_own_kind(target: Path) -> Bool {
  streams.has(target.display()) or was_vacant(target) or any read_and_check(_, places) returned _ {
    if identical(places.picture.path, some(target)) {
      is_picture(target) returned true
    } else {
      was_table(target)
    }
  }
}

pub spec fn cannot_be_hidden_data(target: Path) -> Bool {
  every read_and_check(_, _) returned input {
    if input.origin.is_hidden { was_vacant(target) or is_picture(target) returned true }
  }
}

// The origin is what the system said of the named file, or of the one behind standard input.
spec fn was_found(origin: Origin, file: Path?) -> Bool {
  if file is some(named) {
    any io.stat(path) returned found { identical(path, named) and origin.stat == found }
  } else {
    (io.open_stdin returned none and origin.stat is none)
      or any io.File.stat(_) returned stat { origin.stat == stat }
  }
}

// The place isn't the data's file. Printing is only a danger if that's an ordinary file.
spec fn was_kept_from(data: system.Stat, place: Place) -> Bool {
  if place.path is not none or data.kind == :file {
    any io.stat(path) returned found {
      identical(path, place.path else standard_output)
        and not (found is some(existing) and existing.is_same_file(data))
    }
  } else {
    true
  }
}

// Nothing was there, or else an empty file, a device or a pipe.
spec fn was_vacant(target: Path) -> Bool {
  any io.stat(path) returned found {
    identical(path, target)
      and not (found is some(existing) and existing.kind == :file and existing.size > 0)
  }
}

spec fn was_table(target: Path) -> Bool {
  any io.read(path, _) returned contents {
    identical(path, target)
      and contents.utf8() is some(text)
      and changes.is_table(text) returned true
  }
}
