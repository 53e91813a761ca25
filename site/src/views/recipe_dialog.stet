// One version in full: how each line was converted, how it compares, and what it's folded with.
import icons { Icon }
import widgets/dialog
import widgets/tabs
import ../rules/ratios { Measure }
import ../state/asking
import ../state/editing
import ../state/library
import ../state/opened { Sheet }
import ./ratio_bars { SourceBar }
import ./recipe_tables { ComparedTable, VersionsTable, WrittenTable }
import ./size_form { SizeForm }

pub view RecipeDialog(place: Int) {
  live recipe = library.shelf.recipes[place]
  live is_own = library.own(@recipe.id) is not none

  <dialog.Dialog class="roomy" aria-label="Recipe" on.close={opened.close()}>
    <header>
      <hgroup><h2>{@recipe.title}</h2><p class="muted">"By {@recipe.cook}"</p></hgroup>
      <button class="ghost icon" aria-label="Close" on.click={opened.close()}>
        <Icon name={icons.x}/>
      </button>
    </header>
    <div class="ratios">
      for measure in Measure.all { <SourceBar recipe={@recipe} measure={measure}/> }
    </div>
    <SizeForm recipe={@recipe}/>
    <tabs.Tabs
      id="sheets"
      aria-label="About this recipe"
      items={Sheet.all}
      selected={opened.sheet}
      on.select={opened.show(@recipe.id, wanted: value)}
    >
      view label(sheet) { {sheet.label} }
    </tabs.Tabs>
    <tabs.Panel id="sheets" class="stack">
      match opened.sheet {
        :written => <WrittenTable recipe={@recipe}/>
        :compared => <ComparedTable mine={asking.start} theirs={@recipe}/>
        :versions => <VersionsTable place={place}/>
      }
    </tabs.Panel>
    <footer>
      if @is_own {
        <button
          class="ghost"
          on.click={
            library.delete(@recipe.id)
            opened.close()
          }
        >
          "Delete"
        </button>
      }
      <button
        on.click={
          editing.begin_from(@recipe)
          opened.close()
        }
      >
        if @is_own { "Edit" } else { "Make my own copy" }
      </button>
      <button
        class="primary"
        on.click={
          asking.start_from(@recipe.id)
          opened.close()
        }
      >
        "Start from this one"
      </button>
    </footer>
  </dialog.Dialog>
}
