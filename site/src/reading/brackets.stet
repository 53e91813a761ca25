// Counts a line's brackets, which a cook may nest, leave open, or close without having opened.
import ./tokens { Token }

// `stray` counts those that closed while none was open.
pub type Brackets { pub readonly open: Int, pub readonly stray: Int }

pub fn Brackets.after(tokens: [Token]) -> Brackets {
  var brackets = Brackets { open: 0, stray: 0 }
  for token in tokens { brackets.pass(token) }
  brackets
}

pub fn Brackets.pass(edit self, token: Token) {
  match token {
    :opening => @open += 1
    :closing if @open > 0 => @open -= 1
    :closing => @stray += 1
    else => {}
  }
}

// The place of the first clause after the brackets that the one at `at` stands in. If no bracket
// closes around it, that's the end of the line.
pub fn clause_after_brackets(clauses: [[Token]], at: Int) -> Int {
  var brackets = Brackets.after([])
  for later in at + 1..clauses.size {
    // A bracket is always the first token of its clause.
    if clauses[later].first() is some(token) { brackets.pass(token) }
    if brackets.stray > 0 { return later }
  }

  clauses.size
}

// Where the outermost brackets around the token at `at` close, of those that open at `from` or
// later.
pub fn end_of_brackets(tokens: [Token], from: Int, at: Int) -> Int {
  var brackets = Brackets.after(tokens[from..at])
  for end in at..tokens.size {
    brackets.pass(tokens[end])
    if tokens[end] == :closing and brackets.open == 0 { return end }
  }

  tokens.size
}

// Whether these tokens leave a bracket open.
pub fn ends_in_brackets(tokens: [Token]) -> Bool { Brackets.after(tokens).open > 0 }
