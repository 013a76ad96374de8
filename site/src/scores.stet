// How points and scores are shown.
import ./journal { Find, Page }
import ./walk

const not_scored = "Not scored"
const no_total = "No total for this walk"

// This lies over the top edge of a find's pictures, so it makes the find's card no larger.
pub view FindPoints(find: Find) {
  <p class="points">{find.points.map(it => it.with_noun("point", "points")) else not_scored}</p>
}

// The score in the top bar.
pub view RunningScore() {
  <p class="score" role="status">
    match (walk.remaining, walk.page.score()) {
      (none, _) => {}
      (_, none) => <b>{not_scored}</b>
      (some(0), some(score)) => <b>"Score {score}"</b>
      (_, some(score)) => {
        <b>"Score {score}"</b>
        " · finds worth "
        <b class="worth">"{walk.page.farthest.worth}"</b>
      }
    }
  </p>
}

// Such as "17 of 30 points · 1 miss".
pub fn search_result(page: Page, is_over: Bool) -> Text {
  score = page.score() else return not_scored
  misses = if page.misses == 0 { "no misses" } else { page.misses.with_noun("miss", "misses") }
  if is_over {
    "{score} of {page.perfect_score()} points · {misses}"
  } else {
    "{score.with_noun("point", "points")} so far · {misses}"
  }
}

fn total_words(total: Int) -> Text {
  "This walk: {total} of {walk.journal.counted_pages().sum(page => page.perfect_score())}"
}

fn best_words() -> Text? { walk.best.total.map(best => "Your best: {best}") }

// For the sketchbook.
pub view WalkSoFar() {
  <p class="walk-score">
    match (walk.journal.total(), walk.journal.walk_score()) {
      (some(total), _) => "{total_words(total)}"
      (none, some(sum)) => "This walk: {sum} so far"
      (none, none) => "{no_total}"
    }
    if best_words() is some(words) { " · {words}" }
  </p>
}

// For the seventh thicket's closing card.
pub view WalkTotal() {
  <div class="walk-total">
    if walk.journal.total() is some(total) {
      <ol aria-label="The score of each thicket">
        for i, page in walk.journal.counted_pages() key i {
          score = page.score() else continue
          <li>"{score}"</li>
        }
      </ol>
      <p class="total">{total_words(total)}</p>
      if walk.journal.ending == some(:new_best) {
        <p class="best new">"A new best!"</p>
      } else if best_words() is some(words) {
        <p class="best">{words}</p>
      }
    } else {
      <p>"{no_total}, since a thicket has no score."</p>
    }
  </div>
}
