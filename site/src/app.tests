import test_tabs { css, open_tab, role }
import ./page_helpers { open_file, open_takes, open_with }
import ./rules/cases { blobbed, cross, dot, noisy }
import ./rules/helpers { recording_of, repeated, takes_of, write_recording }
import ./rules/takes { name_from }

with test_tabs

test "the page opens on a sample, and another can be chosen" {
  tab = open_tab("/")
  expect tab.count(css("#ink > g")) == 35
  tab.click(css("#sessions"))
  tab.click("Sample: A worn pen")
  expect tab.count(css("#ink > g")) == 39
  expect tab.is_visible("Sample: A worn pen")
}

test "a file opens, and saves again with the same samples" {
  tab = open_with(cross())
  expect tab.texts(css("#sessions")) == ["test.json"] and tab.count(css("#ink > g")) == 2
  expect tab.attribute(css("#ink > g:last-child path"), "stroke-width") == "300"
  tab.click("Save")
  expect tab.downloads().map(file => file.text()) == [write_recording(recording_of(cross()))]
}

test "a file of another kind is refused, and the session stays" {
  tab = open_with(cross())
  open_file(tab, "notes.json", `{"title":"Shopping"}`)
  expect tab.is_visible("notes.json isn't a session that was saved from this page.")
  expect tab.texts(css("#sessions")) == ["test.json"] and tab.count(css("#ink > g")) == 2
}

test "every part of the report fits a phone" {
  tab = open_tab("/")
  tab.resize(360, 740)
  tab.click("Preview")
  tab.press("n")
  for part in ["Diagnosis", "Findings (9)", "Smoothing", "Compare"] {
    tab.click(role(:tab, part))
    expect not tab.overflows_horizontally(css("html"))
  }
}

test "all four tabs, the takes and their comparison fit a phone, whatever they're called" {
  var takes = takes_of([repeated(10, blobbed()), [1, 2, 3].map(noisy) + [dot()], [dot()]])
  for number in 0..3 {
    takes.rename(number, name_from("W".repeat(40)) else panic("it fits"))
  }

  tab = open_takes(takes)
  tab.resize(360, 740)
  tab.click(role(:tab, "Compare"))
  for key in ["j", "j"] { tab.press(key) }
  expect tab.is_visible("Findings (10)") and tab.is_visible("May be hidden")
  for part in [css("html"), css("[role=tablist]"), css(".part"), css(".changes")] {
    expect not tab.overflows_horizontally(part)
  }
}

test "nothing that's clicked or typed at random breaks the page" {
  set_time_limit(120s)
  open_tab("/").run_random_steps(80)
}
