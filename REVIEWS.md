# Reviews

## 2027-01-09, at 4f321fb

I read the spec, the ticket and the code, and put about 280 lines through the reader, its answers and sizing. On the page I tried sizing twice, editing a recipe after sizing it, deleting and undoing, removing a food and undoing, a reload, 200 lines and absurd weights. Each bug below was seen on the page.

Two proved rules held when I checked them another way. Every "less sweet" result has less sugar, from each of the exchange's 200 versions. Each of its 26 recipes has the right weights, and stays in its group, at every size from 1 to 30. I didn't try two tabs or a phone.

### Bugs, worst first

**1. Answering a line that adds two amounts drops one of them, and clears the flag.**

- Input: paste "250 g flour", "3 bananas", "1/2 cup sugar + 100 g brown sugar", "1/2 cup butter" and "2 eggs". Under line 3, press "100 g white sugar".
- Right: the line has 200 g of sugar, so it counts as that or stays flagged. The spec says that an ingredient is never treated as zero. README.md says that an answer doesn't settle a doubtful amount, and that "1 cup flour, 2 cups sugar" stays flagged. With the two sugars on separate lines, it's 96% sugar and "really Classic Banana Bread".
- Seen: the line counts as 100 g, nothing is flagged, and the sugar is exactly 57%. Once it's saved, "Sweeter" offers Weekday Loaf first, which is less sweet than hers.
- "100 g butter + 100 ml oil" becomes 100 g butter in the same way, and "1/4 cup sugar, plus 4 tbsp" becomes 50 g, where it's 100 g.
- It can happen with no question at all. Answer "1 cup mashed banana (about 2 bananas)" with "225 g banana". From then on, "2 bananas + 1 cup mashed banana" is 225 g, where it's 461 g. With 250 g of flour, sizing that for 4 gives "524 g white flour", where 256 g is right.

**2. Sizing scales only the first amount of some flagged lines, and doesn't say so.**

- Input: save "2 cups flour", "3 bananas" and the lines below, and ask for 6 bananas.
- Right: the ticket scales everything by the same factor. README.md says that a flagged line has its amounts scaled, or else ends in the factor, as "2 eggs and 1 yolk (× 2)" does.
- Seen, with no "(× 2)" and no "Not scaled":

| The line | Sized |
|-|-|
| 2 eggs & 1 yolk | 4 eggs & 1 yolk |
| 1 package cream cheese and 1/4 cup sugar | 2 packages cream cheese and 1/4 cup sugar |
| 1 packet yeast dissolved in 1/4 cup warm water | 2 packets yeast dissolved in 1/4 cup warm water |

**3. Sizing multiplies temperatures, percentages and other numbers that aren't amounts.**

- Input: as for bug 2.
- Right: those numbers stay as they were, or the line ends in the factor. A double batch isn't baked at twice the heat.
- Seen, with no warning:

| The line | Sized |
|-|-|
| 1 cup walnuts, toasted at 180C | 2 cups walnuts, toasted at 360C |
| Preheat oven to 175 C | Preheat oven to 350 C |
| 1/2 cup warm milk (40 C) | 1 cup warm milk (80 C) |
| 100 g dark chocolate (70 percent cocoa) | 200 g dark chocolate (140 percent cocoa) |
| 9x5 inch loaf pan | 18x5 inch loaf pan |

The same code, called directly, turns "1 cup walnuts, toasted (8-10 mins)" into "2 cups walnuts, toasted (18 mins)".

**4. "2 L eggs" is read as two liters of egg, and isn't flagged.**

- Input: paste "2 cups flour", "3 bananas", "1 cup sugar", "1/2 cup butter" and "2 L eggs".
- Right: L is the size on the box, so it's 100 g, or it's flagged. "2 XL eggs" is 112 g, and "2 M eggs" is flagged.
- Seen: "2,025 g egg", with fat at exactly 119% and water at 741%, where they're 42% and 156%.

**5. Undoing the removal of a food can fail, and then the food and its answers are lost.**

- Input: in "My pantry", add "2% cottage cheese" and then "cottage cheese", with different figures. Answer "1 cup quark" as the first. Remove "2% cottage cheese", and press Undo.
- Right: the food and its answer come back. README.md says that removing a food can be undone.
- Seen: "That name is already known.", and both are gone. "1 cup 2% cottage cheese" now counts as the other food, with no flag.

### Known gaps, for the owner to decide

README.md names each of these. I tried them, and each could hurt a baker.

- **An old sized list comes back in place of a new one.** Size a recipe for 6, mark a line as not in the batter, and close the editor. Edit the recipe to halve its sugar and add eggs, save it, and ask for 6 again. The editor has the old sugar and no eggs, and doesn't say that it's an earlier draft.
- **The page's own double may not fold,** though the spec says that a double always does. A list with "1 cup sugar, plus 1 tbsp for sprinkling", sized from 3 bananas to 6, is saved as a different recipe.
- **"Not scaled" isn't saved, and is wrong at the next sizing.** Nonna's By-Eye Bread for 12 is saved with its one drizzle of honey, and no note. Sizing that back to 3 says "Use 1/4 times as much", though one drizzle is right.
- **A sized list loses what the baker needs to bake it.** Ground ginger and cardamom are both written as "ground spice", and oat flour as "oats". "For topping", "for greasing" and "(optional)" are dropped, so those read as part of the batter. The ticket does ask for the food that a line counts as.
- **Some doubtful lines are weighed with no flag.** "3-8 oz cream cheese" is 156 g, where three packets are 680 g. "2 cans pumpkin (about 4 cups)" is 1,960 g, which is 8 cups. "2 medium (6 oz) bananas" is 170 g in all, "butter, or oil honey" has no honey, and "peanuts, butter" is peanut butter.
- **One answer covers every line that has only an amount.** If a paste puts amounts and foods on separate rows, answering "1 cup" as sugar also makes the butter's "1/2 cup" 100 g of sugar, in every list.
