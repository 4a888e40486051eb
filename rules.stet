// Reads parts rules from text. README.md describes the format.
import scan { ParseError, Scanner }

// Options are numbered in the order that they were declared, and a number is never reused.
pub type OptionId = Size
pub type Options = Map<Text, OptionId>

pub spec fn are_numbered(options: Options) -> Bool {
  every at, entry in options.entry_list() { entry.value == at }
}

// Says whether these are the earlier options, with the numbers that they had, and perhaps more.
pub spec fn are_extended(options: Options, earlier: Options) -> Bool {
  are_numbered(options) and earlier.entry_list().is_prefix_of(options.entry_list())
}

// An `else` rule has the condition `all_of([])`, which every car meets.
pub type Condition =
  | option(OptionId)
  | unless(Condition)
  | all_of(List<Condition>)
  | any_of(List<Condition>)

pub type Quantity = u32 where it >= 1
pub data Usage { part: Text, quantity: Quantity }

// A car gets the parts of the first rule in each family whose condition it meets.
pub data Rule { condition: Condition, parts: List<Usage> }

// Each family's rules as they were written, from `{` to `}`.
pub type Texts = Map<Text, Text>

pub data Rulebook {
  options: Options = Map(),
  defined: Set<Text> = Set(),               // The name of every family in the text.
  families: Map<Text, List<Rule>> = Map(),  // Only those whose rules are new or different.
  texts: Texts = Map(),                     // Only those whose text is.
}

// Says whether the book has the rules of each family that it defines for the first time, and the
// text of each family whose rules it has, and defines each one whose text it has.
pub spec fn has_new_families(book: Rulebook, known: Texts) -> Bool {
  (every name in book.defined { known.has(name) or book.families.has(name) })
    and (every name, _ in book.texts { book.defined.has(name) })
    and every name, _ in book.families { book.texts.has(name) }
}

// Says whether a comment has begun earlier on the line that this offset is in.
spec fn is_in_comment(text: [u8], at: Int) -> Bool {
  any start in 0..min(at, text.size) {
    text[start] == '#'
      and every later in start..min(at, text.size) { text[later] is not '\n' | '\r' }
  }
}

// Says whether there's a `#` here, outside a comment and straight after a character of a name.
spec fn is_cut(text: [u8], at: Int) -> Bool {
  0 < at < text.size
    and text[at] == '#'
    and name_bytes.has(text[at - 1])
    and not is_in_comment(text, at)
}

const name_bytes =
  ascii_set_where(c => c is 'a'..='z' | 'A'..='Z' | '0'..='9' | '_' | '-' | '.' | '/')

const line_end_bytes = ascii_set("\n\r")

const reserved_words: List<Text> = ["and", "or", "not", "else"]

// This keeps the parser, and all that walks a Condition, well within the stack.
const max_nesting = 100

// The text may use the options that are already declared, and the result has those too. `known` has
// the families that were read before, with those options.
pub fn parse(text: Str, declared: Options = Options(), known: Texts = Texts()) -> Rulebook
    fails ParseError {
  claim if succeeds and are_numbered(declared) { are_extended(result.options, declared) }
  claim if succeeds { has_new_families(result, known) }

  // No name is cut short in silence, and no other `#` is refused.
  spec has_cut = any at in 0..text.size { is_cut(text, at) }
  claim if has_cut { fails }
  claim if not has_cut
      and parse_book(with_line_feeds(text.trim_prefix("\u{feff}")), declared, known) returns book {
    succeeds and identical(result, book)
  }

  // A byte order mark takes up no column, but it does count in an offset.
  lines = with_line_feeds(text.trim_prefix("\u{feff}"))
  mark_size = text.size - lines.size
  cut_at = find_cut(text).map(at => at - mark_size)
  {
    if cut_at is some(at) { fail first_mistake(lines, at, declared, known) }
    parse_book(lines, declared, known)
  } catch e {
    fail ParseError { ..e, offset: e.offset + mark_size }
  }
}

// Returns the offset of the first `#` that cuts a name short, which a Scanner would take for a
// comment.
fn find_cut(text: [u8]) -> Size? {
  claim if result is some(found) { is_cut(text, found) }
  claim every at in 0..(result else text.size) { not is_cut(text, at) }

  var start = 0
  loop {
    // Each search begins at the start of a line, so the `#` that it finds is outside a comment.
    invariant start == text.size or not is_in_comment(text, start)
    invariant every at in 0..start { not is_cut(text, at) }

    at = start + try text[start..].find('#')
    if at > 0 and name_bytes.has(text[at - 1]) { return at }
    start = at + 1 + try text[at..].find_in(line_end_bytes)
  }
}

// A mistake on the line of the `#` may only be what's left of the name, so the `#` comes first.
fn first_mistake(text: Str, cut_at: Size, declared: Options, known: Texts) -> ParseError {
  cut = scanner(text)
    .error_at(cut_at, "a name can't have a `#`, and a comment needs a space before it")
  _ = parse_book(text, declared, known) catch e {
    return if e.line < cut.line { e } else { cut }
  }

  cut
}

fn parse_book(text: Str, declared: Options, known: Texts) -> Rulebook fails ParseError {
  claim if succeeds and are_numbered(declared) { are_extended(result.options, declared) }
  claim if succeeds { has_new_families(result, known) }

  var input = scanner(text)
  var book = Rulebook { options: declared }
  while input.skip_to_token() is not none {
    if input.eat_keyword("options", name_bytes) {
      parse_options(edit input, edit book.options)
    } else if input.eat_keyword("family", name_bytes) {
      (name, at) = parse_name(edit input, "a family's name")
      if book.defined.has(name) {
        fail input.error_at(at, "the family {name} is defined twice")
      }

      parse_family(edit input, name, known, edit book)
    } else {
      fail input.error("expected `options` or `family`")
    }
  }

  book
}

// A Scanner ends a comment or a line only at an LF. Every byte keeps its offset.
fn with_line_feeds(text: Str) -> Text { text.replace("\r\n", " \n").replace("\r", "\n") }

fn scanner(text: Str) -> Scanner { scan.new(text, scan.Comments { line: "#" }) }

fn parse_family(edit input: Scanner, name: Str, known: Texts, edit book: Rulebook) {
  claim if succeeds and has_new_families(old book, known) { has_new_families(book, known) }

  book.defined.add(name)

  // A whole file that's sent again is nearly all as it was, and options keep their numbers.
  _ = input.skip_to_token()
  if known.get(name) is some(old_text) and input.eat(old_text) { return }

  start = input.offset()
  rules = parse_rules(edit input, book.options)
  book.texts[name] = input.text_since(start)
  if known.get(name) is some(old_text) {
    var old_input = scanner(old_text)
    if parse_rules(edit old_input, book.options) == rules { return }
  }

  book.families[name] = rules
}

// Returns the name and its offset in the text.
fn parse_name(edit input: Scanner, expected: Str) -> (Text, Size) {
  _ = input.skip_to_token()
  at = input.offset()
  name: Text = input.eat_word(name_bytes)
  if name.is_empty() or reserved_words.has(name) { fail input.error_at(at, "expected {expected}") }
  (name, at)
}

fn parse_options(edit input: Scanner, edit options: Options) {
  claim if are_numbered(old options) { are_extended(options, old options) }

  loop {
    (name, _) = parse_name(edit input, "an option")
    if not options.has(name) { options[name] = options.size }
    if not input.eat_token(",") { return }
  }
}

fn parse_rules(edit input: Scanner, options: Options) -> List<Rule> {
  input.expect_token("\{")
  var rules = List<Rule>()
  while not input.eat_token("}") {
    if input.eat_keyword("else", name_bytes) {
      rules.push(Rule { condition: :all_of([]), parts: parse_parts(edit input) })

      // A rule after this one could never apply.
      if not input.eat_token("}") { fail input.error("expected `}` after the `else` rule") }
      break
    }

    condition = parse_condition(edit input, options) catch TooDeep(_) {
      fail input.error("parentheses are nested more than {max_nesting} deep")
    }

    rules.push(Rule { condition, parts: parse_parts(edit input) })
  }

  rules
}

fn parse_parts(edit input: Scanner) -> List<Usage> {
  input.expect_token("=>")
  var parts = List<Usage>()
  if input.eat_keyword("nothing", name_bytes) { return parts }
  loop {
    quantity = parse_quantity(edit input)
    (part, _) = parse_name(edit input, "a part")
    parts.push(Usage { part, quantity })
    if not input.eat_token(",") { return parts }
  }
}

fn parse_quantity(edit input: Scanner) -> Quantity {
  _ = input.skip_to_token()
  at = input.offset()
  if input.eat_word(name_bytes).to_int() is some(number) and 1 <= number <= u32.max_value() {
    return u32(number)
  }

  fail input.error_at(at, "expected a quantity from 1 to {u32.max_value()}")
}

// `not` binds tighter than `and`, and `and` tighter than `or`.
fn parse_condition(edit input: Scanner, options: Options) -> Condition {
  max_depth max_nesting + 1

  var alternatives = List<Condition>(), terms = List<Condition>()
  loop {
    terms.push(parse_term(edit input, options))
    if input.eat_keyword("and", name_bytes) { continue }
    alternatives.push(if terms.size == 1 { terms.remove(0) } else { :all_of(terms.take()) })
    if not input.eat_keyword("or", name_bytes) { break }
  }

  if alternatives.size == 1 { alternatives.remove(0) } else { :any_of(alternatives) }
}

fn parse_term(edit input: Scanner, options: Options) -> Condition {
  var is_negated = false
  while input.eat_keyword("not", name_bytes) { is_negated = not is_negated }

  term: Condition = if input.eat_token("(") {
    inner = parse_condition(edit input, options)
    input.expect_token(")")
    inner
  } else {
    (name, at) = parse_name(edit input, "an option")
    :option(options.get(name) else fail input.error_at(at, "the option {name} isn't declared"))
  }

  if is_negated { :unless(term) } else { term }
}
