// Where the baker picks the version that she knows, and says how she'd like it changed.
import text_search
import widgets/combobox
import ../rules/ratios { Measure }
import ../rules/search { Lean }
import ../state/asking
import ../state/editing
import ../state/library
import ../state/opened
import ./captions { lean_label, left_out_note }
import ./ratio_bars { SourceBar }

pub view StartPanel() {
  live version_count = library.shelf.versions(library.shelf.groups[asking.start_at]).size

  <section class="panel start" aria-label="Your starting recipe">
    <Picker/>
    <hgroup>
      <h2>{asking.start.title}</h2>
      <p class="row">
        <button class="link" on.click={opened.show(asking.start.id)}>"Open the recipe"</button>
        <button class="link" on.click={opened.show(asking.start.id, wanted: :versions)}>
          {@version_count.with_noun("version", "versions")}
        </button>
      </p>
      <p class="muted">"Each ratio is against the weight of its flour."</p>
    </hgroup>
    if asking.start.flag_count() > 0 { <FlagNotice/> }
    if left_out_note(asking.start) is some(note) { <p class="left-out muted">{note}</p> }
    for measure in Measure.all {
      <div class="wish measure-{measure.name}">
        <SourceBar recipe={asking.start} measure={measure}/>
        <div class="leans" role="group" aria-label={measure.label}>
          for lean in Lean.all {
            <button
              class="small lean-{lean.name}"
              aria-label={if lean == :either { "Any {measure.name}" }}
              aria-pressed={asking.wish.lean(measure) == lean}
              on.click={asking.ask(measure, lean)}
            >
              {lean_label(measure, lean)}
            </button>
          }
        </div>
      </div>
    }
  </section>
}

view FlagNotice() {
  <button class="plain flags" on.click={editing.begin_from(asking.start)}>
    match asking.start.lines.filter(line => line.is_flagged()) {
      [line] => <span>"Couldn't convert “{line.text}”."</span>
      lines => <span>"Couldn't convert {lines.size} lines."</span>
    }
    " "
    <u>"Open the editor"</u>
  </button>
}

view Picker() {
  var typed = ""
  live options = library.shelf.recipes
    .filter(recipe => is_found("{recipe.title} {recipe.cook}", @typed))
    .map(recipe => combobox.Option { value: recipe.id, label: recipe.title })

  <label>
    "Start from a version you know"
    <combobox.Combobox
      text={@typed}
      options={@options}
      mode={:auto_highlight}
      placeholder="Search by title or cook"
      no_options="No title or cook matches."
      on.input={@typed = value}
      on.pick={
        asking.start_from(value.value)
        @typed = ""
      }
    >
      view row(option) { {option.label} }
    </combobox.Combobox>
  </label>
}

// Keyboards differ in which apostrophe they type.
fn is_found(text: Str, typed: Str) -> Bool {
  query = typed.replace("’", "'")
  query.words().list().all(word => text_search.contains(text.replace("’", "'"), word))
}
