// Hints. The first walks the searcher to where an insect is given away, and the second rings it.
import ./insect { Insect }
import ./perch { Perch, most_swing }
import ./searcher
import ./vector { Circle }
import ./walk

data Hint { perch: Int, is_ringed: Bool }

var asked: Hint? = none

// A hint is about one insect, and lasts until that's found.
live hint = if @asked is some(it)
    and walk.hideout is some(hideout)
    and it.perch < hideout.perches.size
    and not walk.page.has_found(it.perch) {
  @asked
} else {
  none
}

// The insect that the hint is about, while the searcher is still standing where it took them.
pub live in_view = if @hint is some(it)
    and walk.hideout is some(hideout)
    and hideout.perches[it.perch].giveaway == searcher.stance {
  some(hideout.perches[it.perch].insect)
} else {
  none
}

pub live circle_in_view = @in_view.map(insect => circle_round(insect))
pub live is_ringed = @hint?.is_ringed else false

task forget_last_thicket {
  restart on walk.plan

  @asked = none
}

pub fn ask() {
  hideout = walk.hideout else return
  perch = @hint?.perch else (first_hidden(hideout.perches.size) else return)
  @asked = Hint { perch, is_ringed: @hint is not none }
  walk.note_hint(perch)
  lead_to(hideout.perches[perch])
}

fn lead_to(it: Perch) {
  searcher.go_to(it.giveaway)
  searcher.look_toward(circle_round(it.insect))
}

// What an insect keeps within, from where the searcher stands.
fn circle_round(insect: Insect) -> Circle {
  Circle { middle: insect.still_middle(searcher.stance), radius: insect.radius() + most_swing }
}

fn first_hidden(insects: Size) -> Int? {
  for perch in 0..insects {
    if not walk.page.has_found(perch) { return perch }
  }

  none
}
