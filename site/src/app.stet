import icons { Icon }
import site
import widgets/toasts
import widgets/tooltips
import ./views/recipe_map { RecipeMap }
import ./state/editing
import ./views/editor { Editor }
import ./state/library
import ./state/opened
import ./views/recipe_dialog { RecipeDialog }
import ./views/results { Results }
import ./views/start_panel { StartPanel }

const config = site.Config { base: "./" }

view Page() {
  <div class="page">
    <header>
      <span class="logo"><Icon name={icons.banana}/></span>
      <hgroup>
        <h1>"Recipes by Their Proportions"</h1>
        <p class="tally">
          "{library.shelf.recipes.size} banana breads, and only "
          <b>"{library.shelf.originals.size} different recipes"</b>
          " among them."
        </p>
      </hgroup>
      <button class="primary" on.click={editing.begin_blank()}>
        <Icon name={icons.clipboard_paste}/>"Paste your recipe"
      </button>
    </header>
    <main class="finder">
      <StartPanel/>
      <div class="found"><RecipeMap/><Results/></div>
    </main>
    if opened.place is some(place) { <RecipeDialog place={place}/> }
    if editing.is_open { <Editor/> }
    <toasts.ToastList/>
    <tooltips.Tooltips/>
  </div>
}
