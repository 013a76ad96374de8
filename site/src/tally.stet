// The bar along the top, which says where the searcher is, who's still hiding, and the score.
import ./color { Color }
import ./paths
import ./scores { RunningScore }
import ./species { Species }
import ./walk

const silhouettes: List<Text> = Species.all.map(species => paths.silhouette(species.anatomy()))

pub view Place() {
  <hgroup class="place">
    <h1>"The Leaf That Walks"</h1>
    <p>"Thicket {walk.plan.number} · {walk.plan.habitat().title}"</p>
  </hgroup>
}

pub view Tally() {
  <div class="pill tally" class.waiting={walk.is_waiting}>
    <div class="silhouettes">
      if walk.hideout is some(hideout) {
        for perch, it in hideout.perches key perch {
          <Silhouette species={it.insect.species} is_found={walk.page.has_found(perch)}/>
        }
      }
    </div>
    <p class="remaining" role="status">
      match walk.remaining {
        some(0) => "All found"
        some(count) => "{count} still hiding"
        none => {}
      }
    </p>
    <RunningScore/>
  </div>
}

pub view Silhouette(species: Species, is_found: Bool = false) {
  live label = "{species.title}, {if is_found { "found" } else { "hiding" }}"

  color = Color.hex(species.color)

  <svg
    class="silhouette"
    class.found={is_found}
    style.--true-color="rgb({color.red} {color.green} {color.blue})"
    viewBox="-0.64 -0.64 1.28 1.28"
    role="img"
    aria-label={@label}
    data-tip={species.title}
  >
    <path
      d={silhouettes[Int(species)]}
      transform={if species == :katydid { "rotate(-20)" } else { "rotate(-90)" }}
    />
  </svg>
}
