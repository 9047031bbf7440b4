import test_tabs { css, open_tab, role }
import ./page_helpers { advice, highlight, open_file, open_takes, open_with, picked, rows }
import ./rules/cases { blobbed, cross, dot, noisy }
import ./rules/helpers { recording_of, repeated, takes_of, write_recording }
import ./rules/takes { name_from }

with test_tabs

test "the page opens on a sample, and another can be chosen" {
  tab = open_tab("/")
  expect tab.count(css("#ink > g")) == 35
  tab.click(css("#sessions"))
  tab.click("Sample: A worn pen")
  expect tab.count(css("#ink > g")) == 39
  expect tab.is_visible("Sample: A worn pen")
}

test "README's example runs as it's shown" {
  set_time_limit(120s)
  tab = open_tab("/")
  expect tab.texts(css("#sessions")) == ["Sample: A bit of everything"]
  expect tab.texts(css(".hand strong")) == ["Tremor of 0.50 px.", "3 hooked endings."]
  expect tab.texts(css(".pen strong")) == ["3 dropouts."]
  expect tab.texts(css(".settings strong")) == ["Pressure hit its ceiling 3 times."]

  tab.click("Findings (9)")
  expect tab.texts(css("tbody tr"))[0] == "Dropout 0.63 s 19 px gap in 40 ms"
  tab.click(css(`tbody tr[aria-rowindex="2"] button`))
  expect highlight(tab) != ""
    and tab.is_enabled("Show all")
    and tab.texts(css(".closeup dd"))[0] == "2"

  tab.click(role(:tab, "Smoothing"))
  expect advice(tab) == ["100 ms of smoothing steadies these lines, and adds 44 ms of lag."]
  expect tab.texts(css(".smoothing dd"))[1] == "0.50 px"
  tab.click("Preview")
  expect tab.texts(css(".smoothing dd"))[1] == "0.14 px"

  tab.click(css("#sessions"))
  tab.click("Sample: Before and after")
  expect rows(tab) == [
    "Tremor 0.03 px 0.11 px No clear change",
    "Jitter 0.36 px 0.02 px Better",
    "Hooks 0 of 31 0 of 31 No clear change",
    "Dropouts 7 of 31 0 of 31 Better",
    "Ceilings 0 of 31 0 of 31 No clear change",
  ]
  expect picked(tab) == ["Worn nib", "New nib"]
}

test "a file opens, and saves again with the same samples" {
  tab = open_with(cross())
  expect tab.texts(css("#sessions")) == ["test.json"] and tab.count(css("#ink > g")) == 2
  expect tab.attribute(css("#ink > g:last-child path"), "stroke-width") == "300"
  tab.click("Save")
  expect tab.downloads().map(file => file.text()) == [write_recording(recording_of(cross()))]
}

test "a file of another kind is refused, and the session stays" {
  tab = open_with(cross())
  open_file(tab, "notes.json", `{"title":"Shopping"}`)
  expect tab.is_visible("notes.json isn't a session that was saved from this page.")
  expect tab.texts(css("#sessions")) == ["test.json"] and tab.count(css("#ink > g")) == 2
}

test "every part of the report fits a phone" {
  tab = open_tab("/")
  tab.resize(360, 740)
  tab.click("Preview")
  tab.press("n")
  for part in ["Diagnosis", "Findings (9)", "Smoothing", "Compare"] {
    tab.click(role(:tab, part))
    expect not tab.overflows_horizontally(css("html"))
  }
}

test "all four tabs, the takes and their comparison fit a phone, whatever they're called" {
  var takes = takes_of([repeated(10, blobbed()), [1, 2, 3].map(noisy) + [dot()], [dot()]])
  for number in 0..3 {
    takes.rename(number, name_from("W".repeat(40)) else panic("it fits"))
  }

  tab = open_takes(takes)
  tab.resize(360, 740)
  tab.click(role(:tab, "Compare"))
  for key in ["j", "j"] { tab.press(key) }
  expect tab.is_visible("Findings (10)") and tab.is_visible("May be hidden")
  for part in [css("html"), css("[role=tablist]"), css(".part"), css(".changes")] {
    expect not tab.overflows_horizontally(part)
  }
}

test "nothing that's clicked or typed at random breaks the page" {
  set_time_limit(120s)
  open_tab("/").run_random_steps(80)
}
