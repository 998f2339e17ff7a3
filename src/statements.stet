// Tells the statements that say nothing about storage from the rest. It goes by what they are, and
// not by what they aren't, so that whatever it doesn't know is left to be read or refused.
import scan { Scanner }
import ./syntax { digits, eat_keyword, eat_keywords, eat_name }

// Fails for a statement that would be passed over, if it could hide a declaration.
pub fn is_passed_over(text: Str) -> Bool {
  var input = scan.new(text)
  if not eat_opening(edit input) { return false }
  check_nothing_hidden(text)
  true
}

// Eats as much as shows that a statement is one to pass over.
fn eat_opening(edit input: Scanner) -> Bool {
  // No word is reserved, so an assignment has to be ruled out before a keyword counts.
  while not is_assignment(input) {
    if eat_keywords(edit input, "ELSE", "IF") { return eat_brackets(edit input) and is_then(input) }
    if not eat_keyword(edit input, "IF") { return eat_keyword_statement(edit input) }
    if not eat_brackets(edit input) { return false }
    is_arithmetic = input.skip_to_token() is some('0'..='9')
    if is_arithmetic or is_then(input) { return true }
  }

  true
}

// A statement function has the same form. So have DO10I=1,N and DOI=1,N.
fn is_assignment(start: Scanner) -> Bool {
  var input = copy start
  if eat_name(edit input) is none { return false }
  while input.skip_to_token() == '(' {
    if not eat_brackets(edit input) { return false }
  }

  input.eat_token("=") and input.skip_to_token() is not some('=' | '>')
}

fn is_then(start: Scanner) -> Bool { start.rest.trim() == "THEN" }

fn eat_keyword_statement(edit input: Scanner) -> Bool {
  var whole = copy input
  word = eat_name(edit input) else return false
  match word {
    "ASSIGN" | "BACKSPACE" | "CALL" | "CLOSE" | "INQUIRE" | "OPEN" | "PAUSE" | "PRINT" => true
    "READ" | "RETURN" | "REWIND" | "STOP" | "WRITE" | "CYCLE" | "EXIT" => true
    "DATA" | "EXTERNAL" | "FORMAT" | "INTRINSIC" | "NAMELIST" | "SAVE" => true
    "CONTINUE" | "ELSE" => input.rest.is_blank()
    _ if whole.eat_token("END") => eat_name(edit whole) is some("IF" | "DO" | "FILE")
    _ if whole.eat_token("GO") => whole.eat_token("TO") and is_label_or_gap(whole)
    else => whole.eat_token("DO") and eat_loop(edit whole)
  }
}

// Whether a keyword ends here, perhaps right before a label.
fn is_label_or_gap(input: Scanner) -> Bool { input.peek_byte() is not some('A'..='Z' | '_' | '$') }

// What follows DO is checked, since DOUBLE PRECISION starts the same way.
fn eat_loop(edit input: Scanner) -> Bool {
  _ = input.eat_word(digits)
  _ = input.eat_token(",")
  input.rest.is_blank()
    or is_assignment(input)
    or (eat_keyword(edit input, "WHILE") and eat_brackets(edit input))
}

// Returns false if there's no bracket, or it isn't closed.
fn eat_brackets(edit input: Scanner) -> Bool {
  if not input.eat_token("(") { return false }
  syntax.skip_expression(edit input)
  while input.eat(",") { syntax.skip_expression(edit input) }
  input.eat(")")
}

const quotes_and_semicolon = ascii_set("'\";")

fn check_nothing_hidden(text: Str) {
  var input = scan.new(text)
  loop {
    code = input.eat_until_one_of(quotes_and_semicolon)
    next = input.peek_byte() else return
    if next == ';' { fail input.error("statements can't be joined by ;") }
    if code.trim_end().ends_with("INCLUDE") {
      fail input.error("an INCLUDE can't be part of a statement")
    }

    if syntax.eat_string(edit input) is none { fail input.error("a string isn't closed") }
  }
}
