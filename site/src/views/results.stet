// The few distinct recipes that meet the baker's wish.
import ../rules/differences { spell_out }
import ../rules/ratios { Measure }
import ../rules/search
import ../state/asking
import ../state/library
import ../state/opened
import ./captions { left_out_note, wish_phrase }
import ./ratio_bars { ChangeBar }

pub const few = 3

pub view Results() {
  var shows_all = false
  live count = asking.results.size

  task start_with_a_few {
    restart on asking.wish, asking.start_at

    @shows_all = false
  }

  <section class="results" aria-label="Results" tabindex="-1">
    <hgroup>
      <h2 aria-live="polite">
        if not asking.wish.asked().is_empty() {
          "{@count.with_noun("recipe is", "recipes are")} {wish_phrase(asking.wish)}"
        } else if asking.start.grams(:flour) is none {
          "Other recipes"
        } else {
          "The nearest recipes to yours"
        }
      </h2>
      <p class="muted">{explanation()}</p>
    </hgroup>
    <div class="cards">
      for group in asking.results.first_items(if @shows_all { @count } else { few }) {
        <ResultCard group={group}/>
      }
    </div>
    if @count > few {
      <button on.click={@shows_all = not @shows_all}>
        if @shows_all { "Show the best {few}" } else { "Show all {@count}" }
      </button>
    }
    if not asking.undecided.is_empty() { <Undecided/> }
  </section>
}

fn explanation() -> Text {
  is_open = asking.wish.asked().any(measure => asking.start.ratio(measure) is not :exactly(_))
  flour = asking.start.grams(:flour)
  if not asking.results.is_empty() and flour is some(grams) {
    "Amounts are scaled to your {differences.grams_label(grams)} of flour, and each tick marks your ratio."
  } else if is_open or flour is none {
    "A flagged line leaves your own ratios open. Open your recipe to give it a weight."
  } else {
    "None differs by {search.least_step} points in all that you asked. Try setting one back to Any."
  }
}

view ResultCard(group: Int) {
  live recipe = library.shelf.original(group)
  live version_count = library.shelf.versions(group).size

  <article class="panel result">
    <hgroup>
      <h3>{@recipe.title}</h3>
      <p class="muted">"By {@recipe.cook} · {@version_count.with_noun("version", "versions")}"</p>
    </hgroup>
    for measure in Measure.all {
      <ChangeBar mine={asking.start} theirs={@recipe} measure={measure}/>
    }
    <ul>
      for at, sentence in spell_out(asking.start, @recipe) key at { <li>{sentence}</li> }
    </ul>
    if left_out_note(@recipe) is some(note) { <p class="left-out muted">{note}</p> }
    <div class="row">
      <button
        class="small"
        aria-label="Compare {@recipe.title}"
        on.click={opened.show(@recipe.id, wanted: :compared)}
      >
        "Compare"
      </button>
      <button
        class="small ghost"
        aria-label="Start from {@recipe.title}"
        on.click={asking.start_from(@recipe.id)}
      >
        "Start from this"
      </button>
    </div>
  </article>
}

view Undecided() {
  <p class="undecided muted">
    "Left out, since an ingredient couldn't be converted: "
    for at, group in asking.undecided key group {
      recipe = library.shelf.original(group)
      if at > 0 { ", " }
      <button class="link" on.click={opened.show(recipe.id)}>{recipe.title}</button>
    }
    "."
  </p>
}
