// Splits a CSV file into rows, one from each line that isn't blank. CSV lets a quoted cell run on
// to later lines, but then two stray quotes would swallow the rows between them.
import csv

pub data Row { line: Size, cells: List<Text> }

// Anything that's wrong with the file, whether in its CSV or in what a row says.
pub data Mistake { line: Size, message: Text }

pub fn Row.mistake(self, message: Str) -> Mistake { Mistake { line: @line, message } }

pub type Reader { lines: List<Str>, lines_read: Size = 0, splitter: csv.LineReader }

pub fn Reader.new(text: Str) -> Reader {
  var splitter = csv.line_reader(',')
  splitter.max_row_bytes = text.size + 1  // A line may be of any length.
  Reader { lines: text.lines(), splitter }
}

// Returns none at the end of the file, and fails at a line that isn't a whole row.
pub fn Reader.next(edit self) -> Row? {
  while @lines.get(@lines_read) is some(text) {
    @lines_read += 1
    var found = @splitter.add_line(text)
    if @splitter.is_mid_row() { found = @splitter.end() }
    match found {
      :need_input => {}  // The line is blank.
      :invalid(kind) => fail Mistake { line: @lines_read, message: "{kind.message()}" }
      :row => return Row { line: @lines_read, cells: @splitter.row }
    }
  }

  none
}
