// The part of a dialog that scrolls, for text that may not fit on the screen.
import extra/term_ui as ui

// This is less than a pane's height, so that no row is skipped.
const scroll_rows = 3

// Page Up and Page Down scroll this, while the arrows stay with the dialog's list.
pub fn show(name: Str, height: ui.Length, section_count: Size, section: fn(Size)) {
  ui.intercept_keys(event => {
    match event {
      :key(:page_up, :plain) => ui.scroll_by(name, -scroll_rows)
      :key(:page_down, :plain) => ui.scroll_by(name, scroll_rows)
      else => return false
    }

    true
  })

  ui.scroll_list(name, section_count, takes_focus: false, height: height, index => section(index))
}
