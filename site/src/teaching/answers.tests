import ../reading/vocabulary { names_of }
import ../rules/pantry { Staple }
import ../testing/readback { label, offered, summary }

const none_of_hers = OwnNames.of([])

test "each food that a line names is offered, with what the line would weigh" {
  (row, expected) = each(
    ("⅓ cup melted coconut oil or olive oil", "73 g coconut oil; 72 g olive oil"),
    ("½ cup honey or maple syrup", "170 g honey; 158 g maple syrup"),
    ("2 free-range eggs", "100 g egg"),
    ("1 cup mashed banana (about 2 bananas)", "225 g banana"),
    ("¼ cup milk of choice or water", "61 g milk; 60 g water"),
    ("1/2 cup butter or 1/3 cup oil", "114 g butter; 73 g vegetable oil"),
    ("1/3 cup (80 g) yogurt or sour cream", "80 g yogurt; 80 g sour cream"),
    ("1/2 cup jaggery (or 1/3 cup honey)", "113 g honey"),
    ("1 cup applesauce or a banana", "244 g applesauce; 118 g banana"),
    ("100 g 85% chocolate or milk chocolate", "100 g extra-dark chocolate; 100 g milk chocolate"),
    ("100 g chocolate (50% cocoa)", "100 g chocolate chips"),
    ("100 g 95% chocolate", ""),
    ("1 cup jaggery", ""),
  )
  expect summary(row) == "unknown_food" and offered(row).join("; ") == expected
}

test "a name's end can be shared, and a name inside a longer one isn't offered" {
  (words, expected) = each(
    ("almond or oat milk", "almond milk, oat milk"),
    ("unsweetened almond, soy or oat milk of choice", "almond milk, soy milk, oat milk"),
    ("coconut or olive oil", "coconut oil, olive oil"),
    ("brown or 3/4 cup white sugar", "brown sugar, white sugar"),
    ("milk or dark chocolate chips", "milk chocolate, dark chocolate"),
    ("oil (coconut or olive)", "vegetable oil, coconut oil, olive oil"),
    ("oil) (coconut or olive)", "vegetable oil, shredded coconut"),
    ("almonds or oat milk", "almonds, oat milk"),
    ("coconut or oil", "shredded coconut, vegetable oil"),
    ("egg or egg white", "egg, egg white"),
    ("heavy cream or cottage cheese", "heavy cream"),
    ("almond or honey and milk", "almonds, honey, milk"),
    ("peanut butter and honey", "peanut butter, honey"),
  )
  found = offers(Written("1 cup {words}"), none_of_hers)
  expect found.map(offer => offer.food.label).join(", ") == expected
}

test "any name is offered as its own food alone, and weighs as it does by itself" {
  set_time_limit(120s)
  for staple in Staple.all {
    for name in names_of(staple).filter(name => not name.contains(" or ")) {
      alone = summary("2/3 cup {name}")
      for form in ["2/3 cup _ or jaggery", "2/3 cup jaggery or _", "9 g jaggery or 2/3 cup _"] {
        row = form.replace("_", name)
        expect (row, offered(row)) == (row, [alone])
      }
    }
  }
}

test "a food that the line doesn't name goes by its first amount" {
  line = answered(Written("1/2 cup butter or 1/3 cup oil"), Staple.ghee.food(), none_of_hers)
  expect line.map(it => label(it.reading)) == "103 g ghee"
}
