// How points and scores are shown.
import ./journal { Find }

const not_scored = "Not scored"

// This lies over the top edge of a find's pictures, so it makes the find's card no larger.
pub view FindPoints(find: Find) {
  <p class="points">{find.points.map(it => it.with_noun("point", "points")) else not_scored}</p>
}
