import test_tabs { BrowserTab, css }
import ../rules/chart { Chart }
import ../steps { open_bench }

with test_tabs

data Standing { saved: Text?, can_undo: Bool, can_redo: Bool }

fn standing(tab: BrowserTab) -> Standing {
  Standing {
    saved: tab.stored(:unsent, "design"),
    can_undo: tab.is_enabled("Undo"),
    can_redo: tab.is_enabled("Redo"),
  }
}

// Every design that Redo and Undo can reach, from the newest to the oldest.
fn versions(tab: BrowserTab) -> List<Standing> {
  while tab.is_enabled("Redo") { tab.click("Redo") }
  var found: List<Standing> = [standing(tab)]
  while tab.is_enabled("Undo") {
    tab.click("Undo")
    found.push(standing(tab))
  }

  found
}

type Lead = nothing | undone_change | typed_number | entered_number | undone_number

fn open_after(lead: Lead, field: Str) -> BrowserTab {
  tab = open_bench(Chart(2, 2)).tab
  if lead == :nothing { return tab }
  for button in ["Sky cloth", "Sage cloth", "Undo"] { tab.click(button) }
  if lead == :undone_change { return tab }
  tab.type(field, "22")
  if lead == :entered_number { tab.press("enter") }
  if lead == :undone_number { tab.click("Undo") }
  tab
}

test "no refused number leaves a trace in the design or its history, whatever came before it" {
  set_time_limit(5m)
  lead = each(Lead.all)
  editor = open_bench(Chart(2, 2)).tab
  fields = editor.texts(css("label:has(input[type=number])"))
  editor.close()
  expect fields.size >= 2
  for field in fields {
    untouched = open_after(lead, field)
    expected = versions(untouched)
    untouched.close()

    tab = open_after(lead, field)
    (before, shown) = (standing(tab), tab.value(field))
    for (refused, ending) in [("600", "enter"), ("150", "tab"), ("8.5", "tab"), ("", "tab")] {
      tab.type(field, refused)
      expect standing(tab) == before
      tab.press(ending)
      expect standing(tab) == before
      if ending == "tab" { expect tab.value(field) == shown }
    }

    expect versions(tab) == expected
    tab.close()
  }
}

test "a refused number doesn't push the oldest step out of a full history" {
  set_time_limit(5m)
  tab = open_bench(Chart(2, 2)).tab
  for step in 0..100 { tab.type("Strands", "{3 + step % 2}") }
  tab.type("Threads per inch", "64")
  tab.focus("Undo")
  for _ in 0..100 { tab.press("ctrl+z") }
  expect tab.value("Strands") == "2" and tab.is_disabled("Undo")
}

test "a valid number ends Redo and is a step of its own, unless it's put back at once" {
  tab = open_after(:entered_number, "Threads per inch")
  expect tab.is_disabled("Redo")
  tab.type("Threads per inch", "14")
  expect tab.is_enabled("Redo")
  tab.type("Threads per inch", "18")
  tab.type("Spare (%)", "20")
  tab.click("Undo")
  expect tab.value("Threads per inch") == "18" and tab.value("Spare (%)") == "15"
  expect versions(tab).size == 4
}
