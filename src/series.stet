// What a stranger acts out, whether that comes from rows or from periods.
import ./cells { Cells }
import ./moves { Step }
import ./number { Notation }

// An entry is a row of the file, or with --by a period. Entries are counted from 0, and change n
// goes from entry n to entry n + 1.
pub data Series {
  name: Text,
  values: Frozen<Cells>,  // One for each entry, as it's shown.
  notation: Notation,
  steps: List<Step>,  // One for each change.
}
