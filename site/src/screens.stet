// Which of the page's screens is showing.

pub table Screen | label: Str {
  row            | "This row"
  rules          | "Rules"
  register       | "Register"
  pieces         | "Pieces"
}

pub var showing = Screen.row

pub fn show(screen: Screen) { @showing = screen }
