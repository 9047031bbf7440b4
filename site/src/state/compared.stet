// The two sides that Compare shows. Each list here has an entry for each of `When.all`.
import ../rules/sides { Pick, When, picks_in, shown_pair }
import ./desk

// A side that hasn't been picked follows the last two takes.
var picked: List<Pick?> = [none, none]

pub live picks = picks_in(desk.takes)

pub live shown: List<Pick>? =
  shown_pair(desk.takes, @picked[0], @picked[1]).map(((before, after)) => [before, after].list())

pub fn pick(when: When, side: Pick) { @picked[Int(when)] = side }

// Picks what a side already shows.
pub fn keep(when: When) { @picked[Int(when)] = @shown.map(sides => sides[Int(when)]) }

// `gone` is the number that a removed take had.
pub fn follow_removal(gone: Int?) {
  @picked = @picked.map(side => side?.after_removal(gone, desk.takes))
}

pub fn forget() { @picked.fill(none) }
