import ../reading/tokens { counted_tokens_of }
import ../rules/pantry { Staple }
import ../testing/readback { label }
import ./given { read_as }

// What each of the line's amounts comes to. A cup of water is 240 g.
fn lots_as(row: Str, staple: Staple) -> Text {
  lots = Lots.of(with_articles_counted(counted_tokens_of(row), staple.each is not none))
  labels =
    List.filled_by(lots.choices.size, at => label(read_as(lots.tokens_for(at), staple.food())))
  labels.join(", ").replace(" g {staple.label}", "")
}

test "a choice with its own amount goes by that alone, and any other shares the one before" {
  (row, expected) = each(
    ("1/2 cup butter or 1/3 cup oil", "120, 80"),
    ("1 cup butter or about 12 tbsp oil", "240, 180"),
    ("1/3 cup (75 g) yogurt or sour cream", "75, 75"),
    ("1/2 cup honey or maple syrup (130 g)", "130, 130"),
    ("honey or maple syrup: 1/2 cup", "120, 120"),
    ("butter (113 g) or oil (80 ml)", "113, 80"),
    ("1/2 cup butter or oil (1/3 cup)", "120, 80"),
    ("1/2 cup butter or 1/3 cup oil or ghee", "120, 80, 80"),
    ("1/2 cup butter (or 1/3 cup (75 g) oil) or lard", "120, 75, 120"),
    ("1/2 cup jaggery (or 1/3 cup honey), heaped", "no_amount, 80"),
    ("1/2 cup butter, 1/3 cup oil or 1/4 cup ghee", "120, 80, 60"),
    ("140g/5oz butter or 100 g oil", "140, 140, 100"),
    ("1 cup or 230 g jaggery", "230, 230"),
    ("2 cups squash or 2 (10 oz) cans pumpkin", "480, 567"),
    ("1/2 cup sugar or a drizzle of honey", "120, no_amount"),
    ("1/2 cup butter or a neutral oil", "120, 120"),
    ("2 eggs or a cup of yogurt", "unsuitable_amount, 240"),
    ("1 cup butter or half a cup of oil or a 1/4 cup of lard", "240, 120, 60"),
  )
  expect lots_as(row, :plain_water) == expected
}

test "or a banana is one banana" {
  expect lots_as("1 cup applesauce or a ripe banana", :banana) == "225, 118"
}
