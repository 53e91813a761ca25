import ./parts { clauses_of }
import ./tokens { marked_tokens_of, words_in }

test "a bracket that closes without having opened is counted apart" {
  (row, open, stray) = each(("x (y [z]", 1, 0), ("x) (y", 1, 1), ("(x)))", 0, 2), ("", 0, 0))
  expect Brackets.after(marked_tokens_of(row)) == Brackets { open, stray }
}

test "the second clause is skipped to the end of its brackets, or of the line" {
  (row, rest) =
    each(("w (x (y), y) z", "z"), ("w, x (y), y", ""), ("w, x), z", "z"), ("w (x, y", ""))
  clauses = clauses_of(marked_tokens_of(row))
  left = clauses[clause_after_brackets(clauses, 1)..]
  expect left.flat_map(clause => words_in(clause)).join(" ") == rest
}

test "brackets end at the outermost that opened" {
  tokens = marked_tokens_of("w (x (y) x) z")
  at = tokens.find(:word("y")) else panic("It's there.")
  expect words_in(tokens[end_of_brackets(tokens, 0, at)..]) == ["z"]
}
