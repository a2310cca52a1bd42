// Which of the page's tabs is open.
import browser

pub table Screen | title: Str {
  design         | "Design"
  shopping       | "Shopping list"
  print          | "Print"
}

pub var screen = Screen.design

pub fn go_to(chosen: Screen) { @screen = chosen }

// Someone who prints from the editor wants the pattern.
task show_pattern_for_printing {
  window.on_beforeprint(_ => if @screen == :design { @screen = :print })
}
