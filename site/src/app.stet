import icons { Icon }
import site
import widgets/tabs
import widgets/toasts
import widgets/tooltips
import ./views/catalog { Catalog }
import ./state/asking { Screen }
import ./views/recipe_map { RecipeMap }
import ./state/editing
import ./views/editor { Editor }
import ./views/food_dialog { FoodDialog }
import ./state/library
import ./views/my_pantry { MyPantry }
import ./state/opened
import ./views/recipe_dialog { RecipeDialog }
import ./views/results { Results }
import ./views/start_panel { StartPanel }
import ./state/teaching

const config = site.Config { base: "./" }

view Page() {
  <div class="page">
    <header>
      <span class="logo"><Icon name={icons.banana}/></span>
      <hgroup>
        <h1>"Recipes by Their Proportions"</h1>
        <p class="tally">
          "{library.shelf.recipes.size} banana breads, and only "
          <b>"{library.shelf.originals.size} different recipes"</b>
          " among them."
        </p>
      </hgroup>
      <button class="primary" on.click={editing.begin_blank()}>
        <Icon name={icons.clipboard_paste}/>"Paste your recipe"
      </button>
    </header>
    <main class="stack">
      for draft in library.unplaced key draft.id {
        <p class="alert warning">
          "The flour in a recipe that you saved needs a weight. "
          <button class="link" on.click={editing.resume(draft)}>
            "Edit {draft.shown_title()}"
          </button>
        </p>
      }
      <tabs.Tabs
        id="screens"
        aria-label="Screens"
        items={Screen.all}
        selected={asking.screen}
        on.select={asking.go_to(value)}
      >
        view label(choice) { {choice.label} }
      </tabs.Tabs>
      <tabs.Panel id="screens">
        match asking.screen {
          :finder => <Finder/>
          :catalog => <Catalog/>
          :pantry => <MyPantry/>
        }
      </tabs.Panel>
    </main>
    if opened.place is some(place) { <RecipeDialog place={place}/> }
    if editing.is_open { <Editor/> }
    if teaching.food_work is some(work) { <FoodDialog work={work}/> }
    <toasts.ToastList/>
    <tooltips.Tooltips/>
  </div>
}

view Finder() {
  <div class="finder">
    <StartPanel/>
    <div class="found"><RecipeMap/><Results/></div>
  </div>
}
