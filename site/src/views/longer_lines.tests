// What the page says of long, slow lines beside short strokes, both on her sheet and from a file.
import test_tabs { css }
import ../rules/cases { Drawn, flick, level_lines, repeated, skipping, wave }
import ./ragged_ink { Source, open }

with test_tabs

fn shaky_lines() -> List<Drawn> { level_lines(5000, t => wave(1.0, 8.0, t)) }

test "flicks don't lower the tremor of shaky lines" {
  tab = open(each(Source.all), [shaky_lines() + repeated(6, flick())])
  expect tab.texts(css(".hand strong")) == ["Tremor of 0.82 px."]
}

test "nor does a pen that skips in two lines of three" {
  set_time_limit(120s)
  tab = open(each(Source.all), [shaky_lines(), shaky_lines()[..1] + skipping(shaky_lines()[1..])])
  expect tab.texts(css(".hand strong, .pen strong")) == ["Tremor of 0.82 px.", "48 dropouts."]
}
