// How large a window each screen needs. In a smaller one the game still plays, but some text is cut
// off, and the screen has a warning at its top.

pub const size_warning = "Best in a window of 80 by 24"

// The slate needs room for its longest line, and for four examples below the most lines.
pub table Screen | min_columns: Size | min_rows: Size {
  page           | 68                | 23
  slate          | 80                | 24
}

pub fn Screen.fits(self, columns: Size, rows: Size) -> Bool {
  columns >= @min_columns and rows >= @min_rows
}
