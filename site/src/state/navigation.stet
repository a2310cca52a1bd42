// Which of the page's tabs is open.

pub table Screen | title: Str {
  design         | "Design"
  shopping       | "Shopping list"
}

pub var screen = Screen.design

pub fn go_to(chosen: Screen) { @screen = chosen }
