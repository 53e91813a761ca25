// The made-up exchange: a few originals, and the many versions that they became as they were passed
// around. Each is written out as text, and is read and folded just as a pasted list is.
import ../reading/reader { read_list }
import ../rules/recipes { Recipe }
import ./retelling { Retelling }

const version_count = 200

// Each paragraph has a title, a cook and then the ingredients.
const originals_text: Str = embed "originals.txt"

const cooks_text = """
  Abe Ada Amara Bo Carmen Cyrus Dot Elif Femi Fern Gus Hana Ida Ivo Jo Kit Lena Mo Nell Omar Opal Pia
  Quinn Rosa Sol Tess Uma Vic Wes Yara Zed Ansel Birgit Cleo Dara Emil Flo Greta Hugo Isla Jun
  Kai Lior Mina Nico Otto
  """

pub fn recipes() -> List<Recipe> { versions().map(version => version.recipe) }

// `source` is the place of the original that it was made from.
type Version { recipe: Recipe, source: Int }

fn versions() -> List<Version> {
  var made = List<Version>()
  for source, paragraph in originals_text.split_text("\n\n") {
    rows = paragraph.lines()
    made.push(Version { recipe: numbered(source, rows[0], rows[1], rows[2..].join("\n")), source })
  }

  cooks = cooks_text.words().list()
  var uses = Map<Retelling, Int>()
  for source in sources(made.size) {
    retelling = Retelling.all[made.count(version => version.source == source) % Retelling.all.size]
    uses.get_or_insert(retelling, 0) += 1

    // Each retelling goes through the cooks from its own place, so no title is used twice.
    cook = cooks[(7 * Int(retelling) + uses[retelling]) % cooks.size]
    text = made[source].recipe.lines.map(line => retelling.retell(line)).join("\n")
    made.push(Version {
      recipe: numbered(made.size, "{cook}’s {retelling.title}", cook, text),
      source,
    })
  }

  made
}

// Which original each later version comes from. The earlier ones are passed on more often.
fn sources(original_count: Int) -> List<Int> {
  var picks = List<Int>(), round = 0
  while picks.size < version_count - original_count {
    for source in 0..original_count {
      if round % (source + 2) == 0 { picks.push(source) }
    }

    round += 1
  }

  picks[..version_count - original_count]
}

fn numbered(place: Int, title: Str, cook: Str, text: Str) -> Recipe {
  Recipe.of("{place + 1}", title, cook, read_list(text)) else panic("Every original has flour.")
}
