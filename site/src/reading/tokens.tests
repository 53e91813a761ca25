test "one and a half can be written in many ways" {
  written = each(
    "1 1/2",
    "1½",
    "1 ½",
    "1-1/2",
    "1 and 1/2",
    "1 & 1\u{2044}2",
    "1.5",
    "1,5",
    "3/2",
    "1-2",
    "1 to 2",
    "one and a half",
    "1¼–1¾",
  )
  expect tokens_of("{written} Cups") == [:number(one * 3 / 2), :word("cup")]
}

test "a comma is a decimal mark unless it marks thousands" {
  expect tokens_of("1,000g") == [:number(1000 * one), :word("g")]
  expect tokens_of("0,125") == [:number(one / 8)]
  expect tokens_of(".5, sifted") == [:number(one / 2), :pause, :word("sifted")]
}

test "a number that can't be held exactly isn't guessed at" {
  expect tokens_of(each("1/0", "1/7", "1.2.3", "1/2/3", "0.00001", "99999999999999999999"))
    == [:unreadable]
}

test "words lose their case, their accents and their plurals" {
  expect words_of("Confectioners’ BERRIES, purée-pinches")
    == ["confectioner", "berry", "puree", "pinch"]
  expect tokens_of("half a cup 2% milk") == [:number(one / 2), :word("cup"), :word("milk")]
}

test "any text can be split" (line: Text) { _ = tokens_of(line) }

test "three digits after a mark are read where their unit leaves no doubt" {
  expect tokens_of("1.125 cups") == [:number(one * 9 / 8), :word("cup")]
  expect tokens_of("0.125 g") == [:number(one / 8), :word("g")]
  expect tokens_of("1,125-1,375 ml") == [:number(1250 * one), :word("ml")]
  expect tokens_of("1,000,000 grams") == [:number(1_000_000 * one), :word("gram")]
}

test "a fraction begins no mixed number, and no range of percentages" {
  expect tokens_of("4/2 1/2") == [:number(2 * one), :number(one / 2)]
  expect marked_tokens_of(each("1/2 or 70%", "½ or 70%")).last() == some(:percent(70 * one))
}
