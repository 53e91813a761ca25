// Folds together the versions that are really the same recipe.
import ./ratios { known_total }
import ./recipes { Recipe }
import ./shapes { Shape, are_same }

// The first version of a recipe is its original, and stands for its group. Later versions are
// compared with the original alone, so a chain of small changes can't stretch a group.
pub type Shelf {
  pub readonly recipes: List<Recipe> = [],
  pub readonly originals: List<Size> = [],  // For each group, its original's place in `recipes`.
  pub readonly groups: List<Size> = [],     // For each recipe, its group's place in `originals`.
}
  claim @groups.size == @recipes.size
  claim every group, at in @originals { at < @recipes.size and @groups[at] == group }
  // Each version is in the first group whose original it's the same as.
  claim every at, group in @groups {
    group < @originals.size and are_same(@recipes[@originals[group]].shape, @recipes[at].shape)
  }
  claim every at, group in @groups {
    every earlier in 0..group {
      not are_same(@recipes[@originals[earlier]].shape, @recipes[at].shape)
    }
  }

pub fn Shelf.new() -> Shelf { Shelf {} }

pub fn Shelf.add(edit self, take recipe: Recipe) {
  // No version is lost, and none changes its group.
  claim @recipes == old @recipes + [recipe]
  claim @groups[..old @groups.size] == old @groups

  found = @group_for(recipe.shape)
  @groups.push(found else @originals.size)
  if found is none { @originals.push(@recipes.size) }
  @recipes.push(recipe)
}

pub fn Shelf.plus(self, added: [Recipe]) -> Shelf {
  claim result.recipes == @recipes + added

  var shelf = copy self
  for recipe in added { shelf.add(recipe) }
  shelf
}

// The group that a version of this shape belongs in, or none if it's a new recipe.
pub fn Shelf.group_for(self, shape: Shape) -> Int? {
  @originals.find_where(at => are_same(@recipes[at].shape, shape))
}

pub fn Shelf.all_groups(self) -> List<Int> { List.filled_by(@originals.size, group => group) }

pub fn Shelf.original(self, group: Int) -> read Recipe { @recipes[@originals[group]] }

// The places of a group's versions, with its original first.
pub fn Shelf.versions(self, group: Int) -> List<Int> {
  var places = List<Int>()
  for at, its_group in @groups {
    if its_group == group { places.push(at) }
  }

  places
}

// How many times as large one version is as another in its group. Their flagged lines match, so the
// flour that could be weighed is enough to go by.
pub fn Shelf.size_against(self, version: Int, other: Int) -> F64 {
  require @groups[version] == @groups[other]

  F64(known_total(@recipes[version].lines, :part(:flour)))
    / F64(known_total(@recipes[other].lines, :part(:flour)))
}

pub fn Shelf.find(self, id: Str) -> Int? { @recipes.find_where(recipe => recipe.id == id) }
