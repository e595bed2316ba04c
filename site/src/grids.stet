// Finds the rows of a pasted spreadsheet, which are read across and not down its columns.
import ./coins { read_numbers }

// It takes no range, since a range often leaves out a column of row numbers.
pub fn count_rows(text: Str) -> Int {
  text.lines().count(line => line.has('\t') and read_numbers(line).coins.size >= 2)
}
