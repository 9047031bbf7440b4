// The two sides that Compare shows.
import ../rules/sides { Pick, picks_in, shown_pair }
import ./desk

// A side that hasn't been picked follows the last two takes.
var before: Pick? = none
var after: Pick? = none

pub live picks = picks_in(desk.takes)

pub live pair = shown_pair(desk.takes, @before, @after)

pub fn pick_before(pick: Pick) { @before = pick }

pub fn pick_after(pick: Pick) { @after = pick }

pub fn keep_before() { @before = @pair?.0 }

pub fn keep_after() { @after = @pair?.1 }

// `gone` is the number that a removed take had.
pub fn follow_removal(gone: Int?) {
  @before = @before?.after_removal(gone, desk.takes)
  @after = @after?.after_removal(gone, desk.takes)
}

pub fn forget() { (@before, @after) = (none, none) }
