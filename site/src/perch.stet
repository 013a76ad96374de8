// How an insect chooses among perches: it takes the one where it blends in best, out of those that
// give the searcher a fair chance.
import ./insect { Insect }
import ./plan { Field }
import ./pose { Glance }
import ./stance { Stance, lookouts, start }
import ./thicket { Thicket }

// `giveaway` is a stance from which the insect is clearly exposed, and `options` are the perches
// that it chose this one from.
pub data Perch { insect: Insect, blend: Int, giveaway: Stance, options: List<Insect> }

// The breeze never carries an insect further than this.
pub const most_swing = 12.0

pub fn is_in_view(insect: Insect, field: Field, stance: Stance) -> Bool {
  field.holds(insect.still_middle(stance), insect.radius() + most_swing)
}

fn are_apart(one: Insect, other: Insect, stance: Stance) -> Bool {
  gap = (one.still_middle(stance) - other.still_middle(stance)).length()
  gap > one.radius() + other.radius() + 2.0 * most_swing
}

// Whether one insect could be in the way of another.
pub fn blocks(one: Insect, other: Insect, stance: Stance) -> Bool {
  one.pose.depth <= other.pose.depth and not are_apart(one, other, stance)
}

// Whether a newcomer keeps clear of a settled insect, both from the start and from where that one
// is given away.
pub fn leaves_room(newcomer: Insect, settled: Perch) -> Bool {
  are_apart(newcomer, settled.insect, start)
    and not blocks(newcomer, settled.insect, settled.giveaway)
}

// Whether a stance shows the insect clearly, on the screen, with no other insect in the way.
fn gives_away(
  stance: Stance,
  insect: Insect,
  thicket: Thicket,
  field: Field,
  settled: [Perch],
) -> Bool {
  is_in_view(insect, field, stance)
    and settled.all(perch => not blocks(perch.insect, insect, stance))
    and insect.is_exposed(thicket, stance)
}

pub spec fn is_fair(insect: Insect, thicket: Thicket, field: Field, settled: [Perch]) -> Bool {
  settled.all(perch => leaves_room(insect, perch))
    and lookouts.any(stance => gives_away(stance, insect, thicket, field, settled))
}

// The lookout that shows an insect best, or none if its perch isn't fair.
fn find_giveaway(insect: Insect, thicket: Thicket, field: Field, settled: [Perch]) -> Stance? {
  claim (result is not none) == is_fair(insect, thicket, field, settled)
  claim if result is some(stance) { gives_away(stance, insect, thicket, field, settled) }

  if not settled.all(perch => leaves_room(insect, perch)) { return none }
  lookouts
    .filter(stance => gives_away(stance, insect, thicket, field, settled))
    .max_by(stance => insect.contrast(thicket, Glance { eye: stance.eye() }))
}

// Whether a perch is one of its options, and no fair one would have hidden the insect better.
pub spec fn is_best(perch: Perch, thicket: Thicket, field: Field, settled: [Perch]) -> Bool {
  (any option in perch.options { identical(option, perch.insect) })
    and perch.blend == perch.insect.blend(thicket)
    and every option in perch.options {
      if is_fair(option, thicket, field, settled) { option.blend(thicket) <= perch.blend }
    }
}

pub fn choose(options: [Insect], thicket: Thicket, field: Field, settled: [Perch]) -> Perch? {
  claim (result is none) == not options.any(it => is_fair(it, thicket, field, settled))
  claim if result is some(best) {
    gives_away(best.giveaway, best.insect, thicket, field, settled)
      and settled.all(perch => leaves_room(best.insect, perch))
  }

  claim if result is some(best) {
    identical(best.options[..], options) and is_best(best, thicket, field, settled)
  }

  var best: Perch? = none
  for done, insect in options {
    invariant if best is some(so_far) {
      identical(so_far.options[..], options)
        and so_far.blend == so_far.insect.blend(thicket)
        and any i in 0..done { identical(options[i], so_far.insect) }
    }

    invariant every i in 0..done {
      if is_fair(options[i], thicket, field, settled) {
        best is some(so_far) and options[i].blend(thicket) <= so_far.blend
      }
    }

    // Scoring is slow, and where no perch is fair, none needs a score.
    if best is some(rival) and rival.blend >= insect.blend(thicket) { continue }
    giveaway = find_giveaway(insect, thicket, field, settled) else continue
    best = Perch { insect, blend: insect.blend(thicket), giveaway, options }
  }

  best
}
