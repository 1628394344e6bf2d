// Guesses what separates a file's cells.
import csv
import unicode
import ./grid { has_extra_cells, leniency, next_row }
import ./number { Notation }

// What the separator is guessed by. With all the rows, their order makes no difference.
pub type Evidence = first_rows | all_rows

const known: List<csv.Separator> = [',', ';', '\t', '|']
const line_breaks = ascii_set("\r\n")

// How much of the file's start is used to choose its separator.
const sample_bytes = 64 << 10

// The two guesses can differ on the same file, so neither can stand in for the other.
pub fn guess(text: Str, evidence: Evidence) -> csv.Separator {
  match evidence {
    :first_rows => guess_by_first_rows(text)
    :all_rows => guess_by_all_rows(text)
  }
}

// The library's guess goes by the shape of the rows, and commas in both the names and the numbers
// can look like a table. A wrong split spoils the numbers beside the real separator, so the guess
// only settles a tie.
fn guess_by_first_rows(original: Str) -> csv.Separator {
  // Bare quotes would hide the rows after them. No number has an x in it.
  text = if has_only_bare_quotes(original) { original.replace("\"", "x")[..] } else { original }
  candidates: List<csv.Separator> = [csv.guess_separator(text)] + known

  // The count stops at a stray quote, which is what a split inside a quoted cell leaves.
  candidates.max_by(
    separator => digits_in_numbers(text.first_bytes(sample_bytes), separator, :strict)
  ) else panic("there are separators")
}

// Whether there are quotes, such as inch marks, but none that could open a quoted cell, whichever
// the separator.
fn has_only_bare_quotes(text: Str) -> Bool {
  if not text.has('"') { return false }
  var previous: u8 = '\n'
  for byte in text.trim_prefix("\u{feff}").bytes {
    if byte == '"'
        and (line_breaks.has(previous) or known.any(separator => separator == previous)) {
      return false
    }

    if byte != ' ' { previous = byte }
  }

  true
}

// The library's guess only sees the first rows, so here the header settles a tie.
fn guess_by_all_rows(text: Str) -> csv.Separator {
  candidates = known.filter(separator => header_width(text, separator) >= 2)
  if candidates is [only] { return only }
  best = candidates.max_by(separator => {
    (digits_in_numbers(text, separator, leniency.quotes), header_width(text, separator))
  })

  best else ','
}

// A broken header is reported when the whole file is read.
fn header_width(text: Str, separator: csv.Separator) -> Size {
  repaired = csv.repair(text, separator, leniency)
  var reader = csv.reader(repaired, separator)
  has_header = next_row(edit reader) catch csv.ParseError(_) { false }
  if has_header { reader.row.size } else { 0 }
}

// Counts the digits of the cells that are numbers, in the rows that fit the header.
fn digits_in_numbers(sample: Str, separator: csv.Separator, quotes: csv.QuoteMode) -> Int {
  repaired = csv.repair(sample, separator, csv.Leniency { ..leniency, quotes })
  var reader = csv.reader(repaired, separator), digits = 0

  // The sample may end inside a quote. A real mistake is reported when the whole file is read.
  {
    if not next_row(edit reader) or reader.row.size < 2 { return 0 }
    width = reader.row.size
    while next_row(edit reader) {
      if has_extra_cells(reader.row, width) { continue }
      for cell in reader.row {
        if Notation.all.any(notation => number.parse(unicode.trim(cell), notation) is not none) {
          digits += cell.bytes.count(byte => byte.is_digit())
        }
      }
    }
  } catch csv.ParseError(_) {}

  digits
}

// Whether the first line has a separator, and more comes after it. The rows needn't be sound.
pub fn could_be_data(bytes: [u8]) -> Bool {
  header_end = bytes.trim_end().find_in(line_breaks) else return false
  known.any(separator => bytes[..header_end].has(separator))
}
