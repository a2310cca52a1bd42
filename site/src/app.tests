import test_tabs { css, open_tab }
import ./steps { cloth, open_example }

with test_tabs

test "the page opens on the sampler, with a red roof on ivory cloth" {
  bench = open_example()
  expect bench.color_at(12, 52) == (0xf7, 0xf0, 0xdf)
  (red, green, _) = bench.color_at(38, 24)
  expect red > 170 and green < 90
}

test "zooming in enlarges the middle, and stops at a limit" {
  tab = open_tab("/")
  expect tab.is_disabled("Zoom out")
  for _ in 0..3 { tab.click("Zoom in") }
  expect tab.is_disabled("Zoom in") and tab.is_enabled("Zoom out")
  expect tab.color_at(cloth(), 5.0, 5.0).a == 255
}

test "every tab fits a phone and a tablet" {
  tab = open_tab("/")
  for width in [360, 800] {
    tab.resize(width, 800)
    for name in ["Shopping list", "Print", "Design"] {
      tab.click(name)
      expect not tab.overflows_horizontally(css("html, .screen"))
    }
  }
}

test "random use doesn't break the page" {
  set_time_limit(3m)
  open_tab("/").run_random_steps(80)
}

type WayOut = other_tab | print | reload

test "any number that's typed in the editor is kept, however the editor is left" {
  set_time_limit(2m)
  way_out = each(WayOut.all)
  tab = open_tab("/")
  fields = tab.texts(css("label:has(input[type=number])"))
  expect fields.size >= 2
  for field in fields {
    tab.type(field, "22")
    match way_out {
      :other_tab => tab.click("Shopping list")
      :print => for is_printing in [true, false] { tab.set_printing(is_printing) }
      :reload => tab.reload()
    }

    tab.click("Design")
    expect tab.value(field) == "22"
  }
}

test "every tooltip is on something that the keyboard can reach" {
  tab = open_tab("/")
  for name in ["Design", "Shopping list", "Print"] {
    tab.click(name)
    reached = tab.count(css("[data-tip]:is(button, [tabindex='0'], :has(input))"))
    expect (name, reached) == (name, tab.count(css("[data-tip]")))
  }
}
