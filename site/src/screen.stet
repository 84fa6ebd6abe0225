// Which of the page's screens is showing.

pub table Screen | label: Str {
  rocks          | "Rocks"
  crystallize    | "Crystallize"
  teams          | "Teams"
}

pub var showing = Screen.crystallize

pub fn show(screen: Screen) { @showing = screen }
