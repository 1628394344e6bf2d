// What the strangers step through: the file's rows, or with --by the calendar's periods. Either
// kind is an entry, and this module has all that differs between the two.
import ./calendar { Calendar }
import ./casting { Candidate }
import ./labels { Labels }
import ./series { Series }
import ./sheet { Sheet }
import ./story { Basis }

pub type Timeline = rows | periods(gathered: Calendar, date_column: Size)

// One for each of the sheet's columns, in its place.
pub fn Timeline.candidates(self, data: Sheet) -> List<Candidate> {
  match self {
    :rows => casting.candidates_by_row(data.columns)
    :periods(gathered, date_column) => gathered.candidates(data, date_column)
  }
}

// The first change of a column's series whose step depends on its notation, if that's in doubt.
pub fn Timeline.doubtful_change(self, data: Sheet, column: Size, series: Series) -> Size? {
  match self {
    :rows => data.doubtful_change(data.columns[column])
    :periods(gathered, _) => gathered.doubtful_change(data, column, series.steps)
  }
}

// What a message calls an entry, as in "row 3" or "2026-02".
pub fn Timeline.name_of(self, data: Sheet, entry: Size) -> Text {
  match self {
    :rows => "row {data.row_numbers[entry]}"
    :periods(gathered, _) => gathered.label(entry)
  }
}

// `wanted` is the column that the user chose to name the rows.
pub fn Timeline.labels(self, data: Sheet, wanted: Str?) -> Labels {
  match self {
    :rows => labels.choose(data, wanted)
    :periods(gathered, _) => :periods(gathered.labels())
  }
}

pub fn Timeline.basis(self, data: Sheet) -> Basis? {
  :periods(gathered, date_column) = self else return none
  Basis { method: gathered.method(), date_column: data.columns[date_column].name }
}
