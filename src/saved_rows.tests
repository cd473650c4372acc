// Reads the spreadsheet back by its headings.
import csv

pub data Row {
  date: Text,
  dancer: Text,
  first_in: Text,
  last_out: Text,
  worked_minutes: Int,
  walking_minutes: Int,
  overtime_minutes: Int,
  overtime_periods: Text,
  overtime_by_call: Text,
}

Row is csv.Csv

pub fn rows_in(spreadsheet: Str) -> List<Row> { csv.decode<Row>(spreadsheet, ',') }

// Returns the row of the dancer with this first name.
pub fn row_for(name: Str, spreadsheet: Str) -> Row {
  rows_in(spreadsheet).first_where(row => row.dancer.starts_with(name))
    else panic("they've signed in")
}

// Returns the minutes worked, walked and over.
pub fn Row.totals(self) -> (Int, Int, Int) {
  (@worked_minutes, @walking_minutes, @overtime_minutes)
}
