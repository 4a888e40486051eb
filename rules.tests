import random { Rng }
import ./demand { Plant, RulesError }
import ./tests/helpers { listed }

fn condition_of(text: Str) -> Condition {
  parse("options a, b, c family f \{ {text} => nothing }").families["f"][0].condition
}

fn complaint(text: Str) -> Text {
  _ = parse(text) catch e { return "{e.line}:{e.column} {e.message}" }
  "accepted"
}

test "every part of the format is read" {
  book = parse("""
    # Codes may be all digits.
    options sport, 423,
      trim/oak-2.0
    family seats \{
      sport and (423 or not trim/oak-2.0) => 2 8K0.881, 1 MAT  # Two parts.
      else => nothing
    }
    family undecided \{}
    """)

  expect book.options == Map.of_pairs([("sport", 0), ("423", 1), ("trim/oak-2.0", 2)])
  expect book.families["undecided"].is_empty()
  expect book.families["seats"] == [
    Rule {
      condition: :all_of([:option(0), :any_of([:option(1), :unless(:option(2))])]),
      parts: [Usage { part: "8K0.881", quantity: 2 }, Usage { part: "MAT", quantity: 1 }],
    },
    Rule { condition: :all_of([]), parts: [] },
  ]
}

test condition_of {
  "a or b and c"  => :any_of([:option(0), :all_of([:option(1), :option(2)])])
  "a and b or c"  => :any_of([:all_of([:option(0), :option(1)]), :option(2)])
  "not a and b"   => :all_of([:unless(:option(0)), :option(1)])
  "not (a and b)" => :unless(:all_of([:option(0), :option(1)]))
  "not not ((a))" => :option(0)
}

test complaint {
  ""                                      => "accepted"
  "\u{feff}options a\r\nfamily f \{\r\na => 4294967295 P\r\n}" => "accepted"
  "options a b"                           => "1:11 expected `options` or `family`"
  "options a, not"                        => "1:12 expected an option"
  "family f \{}\nfamily f \{}"            => "2:8 the family f is defined twice"
  "family f \{ a => 1 P }"                => "1:12 the option a isn't declared"
  "family f \{ else => P }"               => "1:20 expected a quantity from 1 to 4294967295"
  "family f \{ else => 0 P }"             => "1:20 expected a quantity from 1 to 4294967295"
  "family f \{ else => 4294967296 P }"    => "1:20 expected a quantity from 1 to 4294967295"
  "family f \{ else => 1 }"               => "1:22 expected a part"
  "family f \{ else => 1 P else => 1 Q }" => "1:24 expected `}` after the `else` rule"
  "family f \{"                           => "1:11 expected an option"
}

test "options that were declared earlier keep their numbers" {
  book = parse("options c, a", parse("options a, b").options)
  expect book.options == Map.of_pairs([("a", 0), ("b", 1), ("c", 2)])
}

test "a family that's known is listed again only if its rules have changed" {
  first = parse("options a, b family f \{ a => 1 P } family g \{ b => 1 Q } family h \{}")
  again = "family f \{ a => 1 P } family g \{ (b) => 1 Q # The same.\n} family h \{ a => 1 R }"
  book = parse(again, first.options, first.texts)
  expect book.families.keys() == ["h"] and book.texts.keys() == ["g", "h"]
  expect parse("family h \{}\nfamily h \{}", first.options, first.texts) fails ParseError {
    line: 2,
    column: 8,
    ..,
  }
}

test "parentheses can be nested 100 deep, and no deeper" {
  expect condition_of("(".repeat(100) + "a" + ")".repeat(100)) == :option(0)
  expect complaint("family f \{" + "(".repeat(101)).ends_with("nested more than 100 deep")
}

// Some of these begin like a keyword, are a keyword elsewhere, or could be a quantity.
const tricky_names: List<Text> = [
  "a", "notch", "android", "or.", "else-1", "nothing", "family", "12",
]

// Makes a condition in the shape that the parser gives, with no group of one and no double `not`.
fn any_condition(edit rng: Rng, depth: Int) -> Condition {
  term: Condition = if depth == 0 or rng.chance(0.3) {
    :option(rng.below(tricky_names.size))
  } else {
    terms = List.filled_by(rng.between(2, 3), _ => any_condition(edit rng, depth - 1))
    if rng.chance(0.5) { :all_of(terms) } else { :any_of(terms) }
  }

  if rng.chance(0.3) { :unless(term) } else { term }
}

fn any_usage(edit rng: Rng) -> Usage {
  quantities: List<Quantity> = [1, 2, 12, 4_294_967_295]
  Usage { part: tricky_names[rng.below(tricky_names.size)], quantity: quantities[rng.below(4)] }
}

fn any_rules(edit rng: Rng) -> List<Rule> {
  var rules =
    List.filled_by(rng.below(4), _ => Rule { condition: any_condition(edit rng, 3), parts: [] })
  if rng.chance(0.5) { rules.push(Rule { condition: :all_of([]), parts: [] }) }
  for edit rule in rules {
    rule.parts = List.filled_by(rng.below(3), _ => any_usage(edit rng))
  }

  rules
}

// Leaves out the parentheses that precedence makes needless. A place that binds as tightly as `or`
// is 1, as `and` 2, and as `not` 3.
fn condition_tokens(condition: Condition, place: Int) -> List<Text> {
  (terms, word, binding) = match condition {
    :option(option) => return [tricky_names[option]]
    :unless(inner) => return ["not"] + condition_tokens(inner, 3)
    :any_of(terms) => (terms, "or", 1)
    :all_of(terms) => (terms, "and", 2)
  }

  tokens = terms.map(term => condition_tokens(term, binding)).join([word])
  if binding > place { tokens } else { ["("] + tokens + [")"] }
}

fn family_tokens(name: Text, rules: [Rule]) -> List<Text> {
  var tokens: List<Text> = ["family", name, "\{"]
  for rule in rules {
    if rule.condition is :all_of([]) {
      tokens.push("else")
    } else {
      tokens.append(condition_tokens(rule.condition, 0))
    }

    tokens.push("=>")
    if rule.parts.is_empty() { tokens.push("nothing") }
    for at, usage in rule.parts {
      if at > 0 { tokens.push(",") }
      tokens.extend(["{usage.quantity}", usage.part])
    }
  }

  tokens + ["}"]
}

const line_ends: List<Text> = ["\n", "\r\n", "\r"]

fn spaced(tokens: [Text], edit rng: Rng) -> Text {
  comments = line_ends.flat_map(end => [" # } => 1 P{end}", "\t#P#1{end}", "{end}#P#1{end}"])
  spaces = [" ", "\t "] + line_ends + comments
  tokens.map(token => token + spaces[rng.below(spaces.size)]).join("")
}

fn tricky_options() -> Options { parse("options {tricky_names.join(", ")}").options }

test "any rules read back as they were written, however they're spaced" (seed: Int) {
  var rng = random.new(seed)
  families = Map.of(tricky_names, name => (copy name, any_rules(edit rng)))
  tokens = families.into_list().flat_map(((name, rules)) => family_tokens(name, rules))
  expect parse(spaced(tokens, edit rng), tricky_options()).families == families
}

test "a comment ends with its line, even if that ends with just a CR" {
  var plant = Plant.new("family f \{ else => 1 P }\r# The roof.\rfamily g \{ else => 1 Q }\r")
  plant.add_order("A", 1, [])
  expect listed(plant.total_demand().parts) == "1 P, 1 Q"
}

test "a mistake's offset counts a byte order mark, and its column doesn't" {
  expect Plant.new("\u{feff}x") fails RulesError { line: 1, column: 1, offset: 3, .. }
}

test "a mistake is reported just where it is, however the text was saved" (seed: Int) {
  var rng = random.new(seed)
  tokens = family_tokens("f", any_rules(edit rng))
  before = tokens[..rng.below(tokens.size + 1)]
  mark = if rng.chance(0.5) { "\u{feff}" } else { "" }
  text = mark + before.map(token => "{token} # À noter.{line_ends[rng.below(3)]}").join("")
  error = error_in("{text}  ?")
  expect error.line == before.size + 1 and error.column == 3 and error.offset == text.size + 2
}

fn error_in(text: Str, known: Texts = Texts()) -> ParseError {
  _ = parse(text, tricky_options(), known) catch e { return e }
  panic("the text has a mistake")
}

const cut_message = "a name can't have a `#`, and a comment needs a space before it"

test "a part's code with a `#` is refused, and the message says what to do" {
  text = """
    options tow
    family fixings \{
      tow => 1 BOLT#10, 2 NUT
      else => 1 BOLT#8
    }
    """

  expect Plant.new(text) fails RulesError {
    message: "a name can't have a `#`, and a comment needs a space before it",
    line: 3,
    column: 16,
    offset: 44,
  }
}

test "a `#` straight after an option or a keyword is refused too" {
  text = "options pack#2, red"
  expect Plant.new(text) fails RulesError { line: 1, column: 13, offset: 12, .. }
  expect Plant.new("\u{feff}{text}") fails RulesError { line: 1, column: 13, offset: 15, .. }
  expect Plant.new("family f \{ else => nothing#c\n}") fails RulesError { line: 1, column: 27, .. }
}

fn plant_with_fixings() -> Plant {
  var plant = Plant.new("options tow\nfamily fixings \{ tow => 1 BOLT else => nothing }")
  plant.add_order("car-1", 1, ["tow"])
  plant
}

test "an edit with a `#` in a part's code changes nothing" {
  var plant = plant_with_fixings()
  text = "options red\nfamily fixings \{ tow => 1 BOLT#10, 2 NUT\nelse => nothing }"
  expect plant.edit_rules(text) fails RulesError { line: 2, column: 31, .. }
  expect listed(plant.demand_on(1).parts) == "1 BOLT"
  expect plant.families().map(info => info.evaluations) == [1]
  expect plant.add_order("car-2", 1, ["red"]) fails :unknown_option("red")
}

test "a `#` in a family's name is refused, even before the rules that the family already has" {
  var plant = plant_with_fixings()
  text = "family fixings#2\n\{ tow => 1 BOLT else => nothing }"
  expect plant.edit_rules(text) fails RulesError { line: 1, column: 15, .. }
}

test "any other `#` starts a comment, which may contain anything" {
  var plant = Plant.new("""
    #first
    options tow # pack#2
    family h \{#a
      (tow)#b
        => 1 A,#c
        2 B # was BOLT#10
    }#d
    family s \{
      else => 1 SCREW #10, 2 NUT
    }
    """)

  plant.add_order("car-1", 1, ["tow"])
  expect listed(plant.demand_on(1).parts) == "1 A, 2 B, 1 SCREW"
}

test "a mistake on an earlier line is reported, and not a `#` in a name" {
  expect Plant.new("options tow\nfamily f \{ red => 1 A }\noptions pack#2") fails RulesError {
    message: "the option red isn't declared",
    line: 2,
    column: 12,
    ..,
  }
}

test "a `#` is refused after just the characters that a name can have" {
  letters = "abcdefghijklmnopqrstuvwxyz"
  name_characters = "{letters}{letters.upper_ascii()}0123456789_-./"
  character = Char(u8(each(0..128)))
  is_refused = complaint("options a, {character}#\nb") == "1:13 {cut_message}"
  expect is_refused == name_characters.contains("{character}")
}

test "a `#` is refused where it touches any word, and is a comment at any punctuation" (seed: Int) {
  var rng = random.new(seed)
  header: List<Text> = ["options", "a", ",", "b", "family", "g", "\{", "}"]
  tokens = header + family_tokens("f", any_rules(edit rng))
  mark = if rng.chance(0.5) { "\u{feff}" } else { "" }
  for at, token in tokens {
    before = mark + spaced(tokens[..at], edit rng)
    after = line_ends[rng.below(3)] + spaced(tokens[at + 1..], edit rng)
    intended = parse(before + token + after, tricky_options())

    // An edit doesn't read a family again if it has the same text.
    known = if rng.chance(0.5) { copy intended.texts } else { Texts() }
    if ["\{", "}", "(", ")", ",", "=>"].has(token) {
      book = parse("{before}{token}#P#1{after}", tricky_options())
      expect book.options == intended.options and book.families == intended.families
      continue
    }

    // What's left of the word may be a mistake too, such as an option that isn't declared.
    size = rng.between(1, token.size)
    error = error_in("{before}{token[..size]}#{token[size..]}{after}", known)
    place = error_in("{before}{" ".repeat(size)}?")
    expect error == ParseError { ..place, message: cut_message }
    expect error.offset == before.size + size
  }
}

test "of a `#` in a name and another mistake, the one on the earlier line is reported" {
  cut = each("options pack#2", "family h#2", "family h \{ else => 1#")
  mistake = each("?", "options not", "family f \{ red => 1 P }", "family g \{} family g \{}")
  end = line_ends[each(0..3)]
  expect error_in(mistake + end + cut) == error_in(mistake)
  expect error_in(cut + end + mistake) == error_in(cut) and error_in(cut).message == cut_message
  expect error_in("{mistake} {cut}").message == cut_message
}

// Changes one thing about the rules, which may happen to leave them as they were.
fn change_slightly(edit rules: List<Rule>, edit rng: Rng) {
  if rules.is_empty() { return rules.append(any_rules(edit rng)) }
  at = rng.below(rules.size)
  match rng.below(4) {
    0 => _ = rules.remove(at)
    1 => rules[at].condition = any_condition(edit rng, 0)
    2 => rules[at].parts.push(any_usage(edit rng))
    else => if not rules[at].parts.is_empty() { rules[at].parts[0] = any_usage(edit rng) }
  }
}

// A family that was wrongly left out would keep its old rules, and their answers, unnoticed.
test "an edit lists just the families that differ from the last time they were sent" (seed: Int) {
  var rng = random.new(seed), texts = Texts(), sent = Map<Text, (List<Rule>, Text)>()
  var versions = List<(List<Rule>, Text)>()
  for _ in 0..30 {
    name = tricky_names[rng.below(2)]
    var (rules, text) = sent.get(name) else ([], "\{}")
    match rng.below(5) {
      0 => {}
      1 => if rng.choice(versions) is some(earlier) { (rules, text) = earlier }
      kind => {
        if kind > 2 { change_slightly(edit rules, edit rng) }
        text = spaced(family_tokens(name, rules)[2..], edit rng)
      }
    }

    book = parse("family {name} {text}", tricky_options(), texts)
    is_same = sent.get(name) is some((last_rules, _)) and last_rules == rules
    expect book.families == if is_same { Map() } else { Map.of_pairs([(copy name, copy rules)]) }
    for changed, new_text in book.texts { texts[changed] = new_text }
    sent[name] = (rules, text)
    versions.push((rules, text))
  }
}
