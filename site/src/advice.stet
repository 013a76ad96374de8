// The line of advice: a passing remark on what was pointed at, or else what to do next.
import ./hints
import ./searcher
import ./species { Species }
import ./walk
import ./worth { miss_cost }

must only panic explicitly

pub type Remark = found(Species) | found_before(Species) | only_leaves | missed | too_soon

var remark: Remark? = none

pub live words = match @remark {
  _ if walk.is_waiting => walk.pushing_on
  some(:found(species)) => "{species.title}! It's in your sketchbook."
  some(:found_before(species)) => "You've already found that {species.title.lower_ascii()}."
  some(:only_leaves) => "Only leaves."
  some(:missed) => "Only leaves. That costs {miss_cost}."
  some(:too_soon) if searcher.is_at_start => "From here they can't be seen at all. Lean first."
  some(:too_soon) | none => standing_advice()
}

fn standing_advice() -> Text {
  if hints.in_view is some(insect) {
    name = insect.species.title.lower_ascii()
    return if hints.is_ringed {
      "The {name} is inside the ring."
    } else {
      "One {name} is in clear view from here."
    }
  }

  match (walk.remaining == some(0), searcher.is_at_start) {
    (false, true) => "Drag to lean, or step sideways."
    (false, false) if searcher.is_window_turned => "Point at any loose outline, or look around."
    (false, false) => "Point at any outline that comes loose."
    (true, false) => "Go back to the start to see where they all were."
    (true, true) => "They were in plain sight all along."
  }
}

pub action say(remark: Remark) {
  restart if running

  @remark = remark
  await sleep(4s)
  @remark = none
}

pub fn hush() { @remark = none }

task forget_last_thicket {
  restart on walk.plan

  hush()
}
