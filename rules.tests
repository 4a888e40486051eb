fn condition_of(text: Str) -> Condition {
  parse("options a, b, c family f \{ {text} => nothing }").families["f"][0].condition
}

fn complaint(text: Str) -> Text {
  _ = parse(text) catch e { return "{e.line}:{e.column} {e.message}" }
  "accepted"
}

test "every part of the format is read" {
  book = parse("""
    # Codes may be all digits.
    options sport, 423,
      trim/oak-2.0
    family seats \{
      sport and (423 or not trim/oak-2.0) => 2 8K0.881, 1 MAT  # Two parts.
      else => nothing
    }
    family undecided \{}
    """)

  expect book.options == Map.of_pairs([("sport", 0), ("423", 1), ("trim/oak-2.0", 2)])
  expect book.families["undecided"].is_empty()
  expect book.families["seats"] == [
    Rule {
      condition: :all_of([:option(0), :any_of([:option(1), :unless(:option(2))])]),
      parts: [Usage { part: "8K0.881", quantity: 2 }, Usage { part: "MAT", quantity: 1 }],
    },
    Rule { condition: :all_of([]), parts: [] },
  ]
}

test condition_of {
  "a or b and c"  => :any_of([:option(0), :all_of([:option(1), :option(2)])])
  "a and b or c"  => :any_of([:all_of([:option(0), :option(1)]), :option(2)])
  "not a and b"   => :all_of([:unless(:option(0)), :option(1)])
  "not (a and b)" => :unless(:all_of([:option(0), :option(1)]))
  "not not ((a))" => :option(0)
}

test complaint {
  ""                                      => "accepted"
  "\u{feff}options a\r\nfamily f \{\r\na => 4294967295 P\r\n}" => "accepted"
  "options a b"                           => "1:11 expected `options` or `family`"
  "options a, not"                        => "1:12 expected an option"
  "family f \{}\nfamily f \{}"            => "2:8 the family f is defined twice"
  "family f \{ a => 1 P }"                => "1:12 the option a isn't declared"
  "family f \{ else => P }"               => "1:20 expected a quantity from 1 to 4294967295"
  "family f \{ else => 0 P }"             => "1:20 expected a quantity from 1 to 4294967295"
  "family f \{ else => 4294967296 P }"    => "1:20 expected a quantity from 1 to 4294967295"
  "family f \{ else => 1 }"               => "1:22 expected a part"
  "family f \{ else => 1 P else => 1 Q }" => "1:24 expected `}` after the `else` rule"
  "family f \{"                           => "1:11 expected an option"
}

test "options that were declared earlier keep their numbers" {
  book = parse("options c, a", parse("options a, b").options)
  expect book.options == Map.of_pairs([("a", 0), ("b", 1), ("c", 2)])
}

test "a family that's known is listed again only if its rules have changed" {
  first = parse("options a, b family f \{ a => 1 P } family g \{ b => 1 Q } family h \{}")
  again = "family f \{ a => 1 P } family g \{ (b) => 1 Q # The same.\n} family h \{ a => 1 R }"
  book = parse(again, first.options, first.texts)
  expect book.families.keys() == ["h"] and book.texts.keys() == ["g", "h"]
  expect parse("family h \{}\nfamily h \{}", first.options, first.texts) fails ParseError {
    line: 2,
    column: 8,
    ..,
  }
}

test "parentheses can be nested 100 deep, and no deeper" {
  expect condition_of("(".repeat(100) + "a" + ")".repeat(100)) == :option(0)
  expect complaint("family f \{" + "(".repeat(101)).ends_with("nested more than 100 deep")
}
