# Reviews

Bugs 4, 5 and 8 to 11 are still open. Bugs 1, 2, 3, 6 and 7 have been mended, and so have three of the gaps: the page's own double that didn't fold, the names and notes that a sized list lost, and the answer that made a second food zero.

## 2027-01-09, at 4f321fb

I read the spec, the ticket and the code, and put about 280 lines through the reader, its answers and sizing. On the page I tried sizing twice, editing a recipe after sizing it, deleting and undoing, removing a food and undoing, a reload, 200 lines and absurd weights. Each bug below was seen on the page.

Two proved rules held when I checked them another way. Every "less sweet" result has less sugar, from each of the exchange's 200 versions. Each of its 26 recipes has the right weights, and stays in its group, at every size from 1 to 30. I didn't try two tabs or a phone.

### Bugs, worst first

**1. Answering a line that adds two amounts drops one of them, and clears the flag.**

- Input: paste "250 g flour", "3 bananas", "1/2 cup sugar + 100 g brown sugar", "1/2 cup butter" and "2 eggs". Under line 3, press "100 g white sugar".
- Right: the line has 200 g of sugar, so it counts as that or stays flagged. The spec says that an ingredient is never treated as zero. README.md says that an answer doesn't settle a doubtful amount, and that "1 cup flour, 2 cups sugar" stays flagged. With the two sugars on separate lines, it's 96% sugar and "really Classic Banana Bread".
- Seen: the line counts as 100 g, nothing is flagged, and the sugar is exactly 57%. Once it's saved, "Sweeter" offers Weekday Loaf first, which is less sweet than hers.
- "100 g butter + 100 ml oil" becomes 100 g butter in the same way, and "1/4 cup sugar, plus 4 tbsp" becomes 50 g, where it's 100 g.
- It can happen with no question at all. Answer "1 cup mashed banana (about 2 bananas)" with "225 g banana". From then on, "2 bananas + 1 cup mashed banana" is 225 g, where it's 461 g. With 250 g of flour, sizing that for 4 gives "524 g white flour", where 256 g is right.

**2. Sizing scales only the first amount of some flagged lines, and doesn't say so.**

- Input: save "2 cups flour", "3 bananas" and the lines below, and ask for 6 bananas.
- Right: the ticket scales everything by the same factor. README.md says that a flagged line has its amounts scaled, or else ends in the factor, as "2 eggs and 1 yolk (× 2)" does.
- Seen, with no "(× 2)" and no "Not scaled":

| The line | Sized |
|-|-|
| 2 eggs & 1 yolk | 4 eggs & 1 yolk |
| 1 package cream cheese and 1/4 cup sugar | 2 packages cream cheese and 1/4 cup sugar |
| 1 packet yeast dissolved in 1/4 cup warm water | 2 packets yeast dissolved in 1/4 cup warm water |

**3. Sizing multiplies temperatures, percentages and other numbers that aren't amounts.**

- Input: as for bug 2.
- Right: those numbers stay as they were, or the line ends in the factor. A double batch isn't baked at twice the heat.
- Seen, with no warning:

| The line | Sized |
|-|-|
| 1 cup walnuts, toasted at 180C | 2 cups walnuts, toasted at 360C |
| Preheat oven to 175 C | Preheat oven to 350 C |
| 1/2 cup warm milk (40 C) | 1 cup warm milk (80 C) |
| 100 g dark chocolate (70 percent cocoa) | 200 g dark chocolate (140 percent cocoa) |
| 9x5 inch loaf pan | 18x5 inch loaf pan |

The same code, called directly, turns "1 cup walnuts, toasted (8-10 mins)" into "2 cups walnuts, toasted (18 mins)".

**4. "2 L eggs" is read as two liters of egg, and isn't flagged.**

- Input: paste "2 cups flour", "3 bananas", "1 cup sugar", "1/2 cup butter" and "2 L eggs".
- Right: L is the size on the box, so it's 100 g, or it's flagged. "2 XL eggs" is 112 g, and "2 M eggs" is flagged.
- Seen: "2,025 g egg", with fat at exactly 119% and water at 741%, where they're 42% and 156%.

**5. Undoing the removal of a food can fail, and then the food and its answers are lost.**

- Input: in "My pantry", add "2% cottage cheese" and then "cottage cheese", with different figures. Answer "1 cup quark" as the first. Remove "2% cottage cheese", and press Undo.
- Right: the food and its answer come back. README.md says that removing a food can be undone.
- Seen: "That name is already known.", and both are gone. "1 cup 2% cottage cheese" now counts as the other food, with no flag.

### Known gaps, for the owner to decide

README.md names each of these. I tried them, and each could hurt a baker.

- **An old sized list comes back in place of a new one.** Size a recipe for 6, mark a line as not in the batter, and close the editor. Edit the recipe to halve its sugar and add eggs, save it, and ask for 6 again. The editor has the old sugar and no eggs, and doesn't say that it's an earlier draft.
- **The page's own double may not fold,** though the spec says that a double always does. A list with "1 cup sugar, plus 1 tbsp for sprinkling", sized from 3 bananas to 6, is saved as a different recipe.
- **"Not scaled" isn't saved, and is wrong at the next sizing.** Nonna's By-Eye Bread for 12 is saved with its one drizzle of honey, and no note. Sizing that back to 3 says "Use 1/4 times as much", though one drizzle is right.
- **A sized list loses what the baker needs to bake it.** Ground ginger and cardamom are both written as "ground spice", and oat flour as "oats". "For topping", "for greasing" and "(optional)" are dropped, so those read as part of the batter. The ticket does ask for the food that a line counts as.
- **Some doubtful lines are weighed with no flag.** "3-8 oz cream cheese" is 156 g, where three packets are 680 g. "2 cans pumpkin (about 4 cups)" is 1,960 g, which is 8 cups. "2 medium (6 oz) bananas" is 170 g in all, "butter, or oil honey" has no honey, and "peanuts, butter" is peanut butter.
- **One answer covers every line that has only an amount.** If a paste puts amounts and foods on separate rows, answering "1 cup" as sugar also makes the butter's "1/2 cup" 100 g of sugar, in every list.

## 2027-01-09, again, at 08118d6

The code is as it was for the review above, so its five bugs stand and aren't repeated. I looked at what it left: two tabs, phones, full storage, the wording of differences, the catalog, the picker, speed, and about 220 more lines for the reader. Each bug below was seen on the page, in Chromium.

These held:

- All 27 combinations of wishes, from each of the 200 versions. Every result, and every version in its group, differs as asked, by totals that I added up separately.
- Adding foods in two tabs, deleting a recipe that another tab has open, a save that fails for lack of room, sorting and searching the catalog, and 300 random steps.
- Speed. With 200 saved lists and 29 answers, the page loads in under a second. Pasting 56 KB of prose takes 2.5 s, and 2,000 lines take 10 s.

Ratios are sugar, fat and water. "The classic's lines" are "2 cups flour", "3 bananas", "1 cup sugar", "1/2 cup butter" and "2 eggs", at 97%, 42%, 156%.

### Bugs, worst first

**6. With a comma or a bracket before "or", the first half of a name is weighed as another food, with no flag.**

- Input: save the classic's lines with "1/2 cup oat (or any other milk)". Start from Classic Banana Bread, and ask for less sweet.
- Right: it's 120 g of oat milk, at 98%, 43%, 199%, or it's flagged. Without the brackets it is flagged, and offers oat milk. It has all of the classic's sugar and no more flour, so it isn't less sweet.
- Seen: it's 45 g of oats, which count as flour, at exactly 82%, 36%, 134%. It's offered as less sweet, with "169 g white sugar, down from 200 g".
- The same happens to these. With the last, and 3/4 cup of sugar, a 112% recipe shows as 82% and is offered as less sweet than the classic.

| The line | Meant | Counted as |
|-|-|-|
| 1/2 cup almond (or any other milk) | 120 g almond milk | 60 g almonds |
| 1/2 cup melted coconut, or vegetable oil | 109 g coconut oil | 43 g shredded coconut |
| 1 cup milk (or semisweet chocolate chips) | 170 g milk chocolate | 244 g milk |

**7. Two weights with a slash between them count as under a gram, with no flag.**

- Input: save the classic's lines with "250/300 g sugar" in place of its sugar. Start from Classic Banana Bread, and ask for less sweet.
- Right: it's from 250 to 300 g, or it's flagged. "250-300 g sugar" gives 127%. Nobody writes 5/6 of a gram that way, and the spec says that what can't be converted is never treated as zero.
- Seen: "under 1 g white sugar", and exactly 17% sugar. It's the third card for "less sweet", though it's sweeter than the classic. "180/200g sugar" is read the same way.

**8. A second tab can erase the list that's being typed in the first.**

- Input: in one tab, press "Paste your recipe", paste a list, and leave the editor open. In a second tab, press "Paste your recipe", which opens with that list. Replace it with another recipe and save. Close the first tab, open the page again, and press "Paste your recipe".
- Right: the first list comes back. It was still on show in its own tab, where she never saved or discarded it. README.md says that an unsaved draft outlasts a reload, a closed tab and another tab.
- Seen: the editor is empty, and the list is nowhere in storage. Neither tab warns her. Pressing "Discard" in the second tab, and reloading the first, loses it too.

**9. A line such as "butter, for greasing" hides the weighed amount of that food from the differences.**

- Input: save the classic's lines with "1 cup butter" in place of its butter, and "butter, for greasing" added. Start from Classic Banana Bread, ask for richer with any sugar, and show all.
- Right: the card says that it has at least 227 g of butter, up from 114 g. That's the one real difference, which the spec says is spelled out, and the page has weighed it, since it gives the fat as "at least 79%".
- Seen: only "Has butter, which couldn't be converted". "Compare" gives its butter as "not weighed". Starting from her list, the classic's card says "114 g butter, where yours isn't weighed", so she isn't told that it has half as much. "A sprinkle of sugar" hides a cup of sugar in the same way.

**10. A word about the cut is taken for the size of the fruit.**

- Input: the classic's lines, with "3 bananas, chopped small".
- Right: 354 g, as for "3 bananas", and "This is really Classic Banana Bread."
- Seen: 302 g, with no flag, at 95%, 42%, 140%. "3 bananas, cut into small pieces" is flagged, but its only button is "302 g banana".

**11. On a phone, "Compare" cuts off the other recipe's amounts.**

- Input: in a window 375 pixels wide, press "Compare" on Peanut Butter Loaf.
- Right: the three columns fit, since there's room.
- Seen: under "This one", 250 g shows as "25", 57 g as "5" and 129 g as "12". At 360 pixels none of that column's amounts shows. The table does scroll sideways.

### Gaps, for the owner to decide

These follow README.md or look deliberate. I tried each on the page.

- **Answering a line with two foods makes the other one zero.** "1/2 cup butter, creamed with 1 1/2 cups sugar" asks "Is it one of these?". After "butter, not weighed", the line stays flagged, but the sugar is exactly 17%, where it's 137%. The list is offered as less sweet than the classic, with "No white sugar". The spec's rules on "less sweet" and on zero both say otherwise.
- **A second amount can understate the sugar, with no flag.** "3/4 cup (6 oz) honey" means fluid ounces, or 255 g, and counts as 170 g. Written that way, the 106% Honey Loaf is 78%, and is offered as less sweet than the classic. "1/2 bag chocolate chips (about 1 cup)" counts as half a cup.
- **A weight with the peel is taken over the weight without.** "1 lb bananas (375 g peeled)" is 454 g.
- **A teaspoon of liquid makes a new recipe.** The classic's lines with "1 tsp lemon juice" are 97%, 42%, 158%, which README.md's rule for "the same" would fold. The page says "No other recipe has these proportions", and then offers the classic on a card that lists no ingredient as different. README.md doesn't say that a kind has to be in both.
- **The later of two tabs' changes to one food wins, with no notice.** With the form open in both, changing the fat in one and then the cup in the other puts the old fat back. Recipes keep both versions.
