// A thicket with its insects in it. Nothing can change a Hideout once it has been grown, so no
// insect moves to a new perch.
import math { pi }
import random { Rng }
import ./growth
import ./insect { Insect, clear_openness }
import ./perch { Perch, blocks, is_best, is_in_view }
import ./plan { Field, Plan, arrivals, perches_compared }
import ./pose { Glance, Pose, Sway }
import ./shape { Shape }
import ./species { Species }
import ./stance { Stance, start }
import ./thicket { Thicket, is_covered }
import ./vector { Vector }

pub type Hideout {
  pub readonly thicket: Thicket,
  pub readonly field: Field,
  pub readonly perches: List<Perch>,
}
  // Each insect has a stance from which it's on the screen and clearly exposed.
  claim every it in @perches {
    is_in_view(it.insect, @field, it.giveaway) and it.insect.is_exposed(@thicket, it.giveaway)
  }
  // No other insect is in the way there.
  claim every i, hider in @perches {
    every j, other in @perches {
      i == j or not blocks(other.insect, hider.insect, hider.giveaway)
    }
  }
  // Each took the best fair perch of its options, given the insects that had come before it.
  claim every i, it in @perches { is_best(it, @thicket, @field, @perches[..i]) }
  // From the start each is in plain sight, so only its color hides it.
  claim every it in @perches { is_in_plain_sight(it.insect, @thicket, @field) }

spec fn is_in_plain_sight(insect: Insect, thicket: Thicket, field: Field) -> Bool {
  is_in_view(insect, field, start) and insect.openness(thicket, Glance {}) >= 0.9
}

// The foliage goes on past the field, to fill a window of another shape.
const margin = Vector { x: 420.0, y: 280.0 }

pub fn Hideout.grow(plan: Plan) -> Hideout {
  claim result.field == plan.field

  var rng = random.stream(plan.seed, plan.number)
  var fullest = grow_once(plan, edit rng)
  for _ in 0..plan.edition.most_regrowths {
    if fullest.perches.size == arrivals(plan.number) { break }
    another = grow_once(plan, edit rng)
    if another.perches.size > fullest.perches.size { fullest = another }
  }

  fullest
}

fn grow_once(plan: Plan, edit rng: Rng) -> Hideout {
  thicket = growth.grow(plan.habitat(), plan.field.reach() + margin, edit rng)
  var hideout = Hideout { thicket, field: plan.field, perches: [] }
  for species in arriving_species(plan) {
    for _ in 0..plan.edition.most_scouted / perches_compared(plan.number) {
      if hideout.settle(hideout.scout(plan, species, edit rng)) { break }
    }
  }

  hideout
}

// Of two insects at the very same depth, the later one is in front, and is painted so.
pub fn Hideout.is_in_front(self, one: Int, other: Int) -> Bool {
  require 0 <= one < @perches.size, 0 <= other < @perches.size
  claim if @perches[one].insect.pose.depth < @perches[other].insect.pose.depth { result }
  claim if one == other or @perches[other].insect.pose.depth < @perches[one].insect.pose.depth {
    not result
  }

  (depth, other_depth) = (@perches[one].insect.pose.depth, @perches[other].insect.pose.depth)
  if one > other { not (other_depth < depth) } else { depth < other_depth }
}

// Whether neither a leaf nor another insect is in front of an insect at this point.
pub fn Hideout.is_open(self, perch: Int, point: Vector, glance: Glance) -> Bool {
  require 0 <= perch < @perches.size
  spec hider = @perches[perch].insect
  claim result
    == (not is_covered(hider.surroundings(@thicket, glance), hider.layer, point)
      and every other, it in @perches {
        not (@is_in_front(other, perch) and it.insect.has(point, glance))
      })

  for other, it in @perches {
    if @is_in_front(other, perch) and it.insect.has(point, glance) { return false }
  }

  insect = @perches[perch].insect
  not is_covered(insect.surroundings(@thicket, glance), insect.layer, point)
}

// The same measure as Insect.is_clear, but counting what other insects cover too.
pub fn Hideout.is_clear(self, perch: Int, glance: Glance) -> Bool {
  require 0 <= perch < @perches.size
  spec body = @perches[perch].insect.spots(glance)
  claim result
    == (@perches[perch].insect.is_clear(@thicket, glance)
      and F64(body.count(spot => @is_open(perch, spot, glance))) / F64(body.size) >= 0.9)

  insect = @perches[perch].insect
  spots = insect.spots(glance)
  open = spots.count(spot => @is_open(perch, spot, glance))
  insect.is_clear(@thicket, glance) and F64(open) / F64(spots.size) >= clear_openness
}

// The stance to sketch an insect from. It's where it was found, unless that was only a glimpse,
// past leaves or past another insect.
pub fn Hideout.best_view(self, perch: Int, seen_from: Stance) -> Stance {
  require 0 <= perch < @perches.size
  claim @perches[perch].insect.is_exposed(@thicket, result)

  // No other insect is near enough to be in the way, or the sketch is clear in spite of it.
  claim @is_clear(perch, Glance { eye: result.eye() }) or every other, it in @perches {
    other == perch or not blocks(it.insect, @perches[perch].insect, result)
  }

  it = @perches[perch]
  is_good =
    it.insect.is_exposed(@thicket, seen_from) and @is_clear(perch, Glance { eye: seen_from.eye() })
  if is_good { seen_from } else { it.giveaway }
}

// The fewest and the most perches that an insect here chose from.
pub fn Hideout.choice_range(self) -> (Size, Size)? {
  claim (result is none) == @perches.is_empty()
  claim if result is some((fewest, most)) {
    (every it in @perches { fewest <= it.options.size <= most })
      and (any it in @perches { it.options.size == fewest })
      and (any it in @perches { it.options.size == most })
  }

  sizes = @perches.map(it => it.options.size)
  (try sizes.min(), try sizes.max())
}

// Returns whether any of the options was fair.
fn Hideout.settle(edit self, options: [Insect]) -> Bool {
  proved require every it in options { is_in_plain_sight(it, @thicket, @field) }

  chosen = perch.choose(options, @thicket, @field, @perches) else return false
  @perches.push(chosen)
  true
}

// The species that have been met take turns, beginning with the newest.
fn arriving_species(plan: Plan) -> List<Species> {
  known = Int(plan.newest_species()) + 1
  List.filled_by(arrivals(plan.number), i => Species.all[(plan.number - 1 - i).floor_mod(known)])
}

// The perches that one insect compares. Where few are free, it gives up before it has them all.
fn Hideout.scout(self, plan: Plan, species: Species, edit rng: Rng) -> List<Insect> {
  claim every it in result { is_in_plain_sight(it, @thicket, @field) }

  twigs = @thicket.blades.filter(it => it.shape == :stem and -0.16 < it.pose.depth < 0.2)
  wanted = perches_compared(plan.number)
  var options = List<Insect>()
  for _ in 0..wanted * 200 {
    twig = rng.choice(twigs) else break
    pose = pose_on(twig.pose, species, plan.insect_scale(), edit rng)
    insect = Insect {
      species,
      pose,
      layer: @thicket.layer_at(pose.depth),
      poise: plan.insect_poise(),
    }

    if @is_worth_a_look(insect) { options.push(insect) }
    if options.size == wanted { break }
  }

  options
}

// A perch has to be free, and in plain sight from the start. It's color that hides these insects.
fn Hideout.is_worth_a_look(self, insect: Insect) -> Bool {
  is_in_view(insect, @field, start)
    and @perches.all(it => perch.leaves_room(insect, it))
    and insect.openness(@thicket, Glance {}) >= clear_openness
}

// An insect sits just in front of its twig's leaves, swings with the twig, and rocks by itself too.
fn pose_on(twig: Pose, species: Species, scale: F64, edit rng: Rng) -> Pose {
  length = species.length * scale * (1.0 - twig.depth * 0.5)
  along = Vector.polar(-pi / 2.0 + (rng.float() - 0.5) * 3.6, length)

  // Its legs are toward the ground, whichever way it faces.
  across = along.turned() * 1.0.copysign(along.x)
  grip = Shape.stem.rib.point_at(0.2 + 0.75 * rng.float())
  pose = twig.carrying(grip, along, across)
  Pose {
    ..pose,
    depth: min(pose.depth, twig.depth) - 0.025,
    sway: Sway { ..pose.sway, flutter: 0.07, flutter_phase: rng.float() * 2.0 * pi },
  }
}
