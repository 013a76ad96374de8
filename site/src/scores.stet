// How points and scores are shown.
import ./journal { Find, Page }
import ./walk

const not_scored = "Not scored"

// This lies over the top edge of a find's pictures, so it makes the find's card no larger.
pub view FindPoints(find: Find) {
  <p class="points">{find.points.map(it => it.with_noun("point", "points")) else not_scored}</p>
}

// The score in the top bar.
pub view RunningScore() {
  <p class="score" role="status">
    match (walk.remaining, walk.page.score()) {
      (none, _) => {}
      (_, none) => <b>{not_scored}</b>
      (some(0), some(score)) => <b>"Score {score}"</b>
      (_, some(score)) => {
        <b>"Score {score}"</b>
        " · finds worth "
        <b class="worth">"{walk.page.farthest.worth}"</b>
      }
    }
  </p>
}

// Such as "17 of 30 points · 1 miss".
pub fn search_result(page: Page, is_over: Bool) -> Text {
  score = page.score() else return not_scored
  misses = if page.misses == 0 { "no misses" } else { page.misses.with_noun("miss", "misses") }
  if is_over {
    "{score} of {page.perfect_score()} points · {misses}"
  } else {
    "{score.with_noun("point", "points")} so far · {misses}"
  }
}
