// Gives a plant its rules, and changes them. Every change to the families goes through `adopt`, and
// is described by `has_adopted`.
part of demand

// Says what's wrong with a text of rules, and at which line and column.
pub type RulesError = scan.ParseError

pub data UnknownFamily { name: Text }

UnknownFamily is Shown {
  fn text(self) -> Text { "there's no family named {@name}" }
}

pub data OptionLeftOut { name: Text }

OptionLeftOut is Shown {
  fn text(self) -> Text {
    "the option {@name} is already declared, so it can't be left out"
  }
}

spec fn Plant.has_rules(self, name: Text, rules: [Rule]) -> Bool {
  has_rules(@catalog, name, rules)
}

// Says whether the orders, supplies and closed days are as they were.
spec fn Plant.differs_only_in_rules(self, earlier: Plant) -> Bool {
  identical(@orders, earlier.orders)
    and identical(@supplies, earlier.supplies)
    and identical(@closed, earlier.closed)
}

// Says whether a family has the book's rules and text, or else is gone or is as it was. The next
// edit is compared with the text, so an outdated one would have that edit skipped.
spec fn Plant.has_adopted(
  self,
  book: Rulebook,
  earlier: Plant,
  name: Text,
  is_left_out: Bool,
) -> Bool {
  if is_left_out { return not @catalog.families.has(name) }
  @texts.get(name) == (book.texts.get(name) else earlier.texts.get(name))
    and if book.families.get(name) is some(rules) {
      @has_rules(name, rules) and book.texts.has(name)
    } else {
      @catalog.spares(earlier.catalog, name)
    }
}

// Says whether this is the first of the earlier options, in byte order, that a text doesn't
// declare.
spec fn is_first_left_out(name: Text, earlier: Options, declared: Options) -> Bool {
  earlier.has(name)
    and not declared.has(name)
    and every other, _ in earlier { declared.has(other) or name <= other }
}

// Returns a plant with these rules and no orders.
pub fn Plant.new(rules_text: Str) -> Plant fails RulesError {
  claim if rules.parse(rules_text, Options(), Texts()) fails _ { fails }
  claim if rules.parse(rules_text, Options(), Texts()) returns book {
    succeeds
      and result.orders.is_empty()
      and result.supplies.is_empty()
      and result.closed.is_empty()
      and identical(result.options.entry_list(), book.options.entry_list())
      and every name: Text {
        if book.families.get(name) is some(rules) {
          result.has_rules(name, rules)
        } else {
          not result.catalog.families.has(name)
        }
      }
  }

  var plant = Plant {}
  plant.edit_rules(rules_text)
  plant
}

// Declares the text's options, and gives each of its families the rules that it has there. A family
// that's new or different starts with no answers, and every order is classified in it again. All
// other families stay as they are, whether or not the text repeats them.
pub fn Plant.edit_rules(edit self, rules_text: Str) fails RulesError {
  claim if rules.parse(rules_text, old @options, old @texts) fails _ { fails }
  claim if fails { identical(self, old self) }
  claim @differs_only_in_rules(old self), rules.are_extended(@options, old @options)
  claim if rules.parse(rules_text, old @options, old @texts) returns book {
    succeeds
      and identical(@options.entry_list(), book.options.entry_list())
      and every name: Text { @has_adopted(book, old self, name, false) }
  }

  book = rules.parse(rules_text, @options, @texts)
  @declare(book.options)
  @adopt(book, [])
}

// Takes the text as all the rules, so it has to be one that would make a new plant, and has to
// declare every option that's declared already. The families that it leaves out are removed, and
// the rest are added or replaced as by an edit.
pub fn Plant.replace_rules(edit self, rules_text: Str) fails RulesError | OptionLeftOut {
  claim if rules.parse(rules_text, Options(), Texts()) fails _ { fails RulesError }
  claim if rules.parse(rules_text, Options(), Texts()) returns whole {
    if any name, _ in old @options { not whole.options.has(name) } {
      fails OptionLeftOut { name } and is_first_left_out(name, old @options, whole.options)
    } else if rules.parse(rules_text, old @options, old @texts) returns _ {
      succeeds
    } else {
      fails RulesError
    }
  }

  claim if fails { identical(self, old self) }
  claim @differs_only_in_rules(old self), rules.are_extended(@options, old @options)
  claim if succeeds and rules.parse(rules_text, old @options, old @texts) returns book {
    identical(@options.entry_list(), book.options.entry_list()) and every name: Text {
      @catalog.families.has(name) == book.defined.has(name)
        and @has_adopted(book, old self, name, not book.defined.has(name))
    }
  }

  // No order is left with an option that the rules no longer have.
  claim if succeeds and rules.parse(rules_text, Options(), Texts()) returns whole {
    every _, order in @orders {
      every option in order.options { whole.options.has(@options.key_at(option)) }
    }
  }

  declared = rules.parse(rules_text).options
  if @options.keys().filter(name => not declared.has(name)).min() is some(name) {
    fail OptionLeftOut { name }
  }

  // A new plant might number the options differently, so the text is read again as an edit.
  book = rules.parse(rules_text, @options, @texts)
  left_out = @catalog.families.keys().filter(name => not book.defined.has(name))
  prove every name: Text {
    left_out.has(name) == (@catalog.families.has(name) and not book.defined.has(name))
  }

  @declare(book.options)
  @adopt(book, left_out)
}

pub fn Plant.remove_family(edit self, name: Str) fails UnknownFamily {
  claim fails == (not (old @catalog).families.has(name))
  claim @differs_only_in_rules(old self), identical(@options, old @options)
  claim if fails {
    identical(self, old self)
  } else {
    every other: Text { @has_adopted(Rulebook {}, old self, other, other == name) }
  }

  if not @catalog.families.has(name) { fail UnknownFamily { name } }
  @adopt(Rulebook {}, [copy name])
}

// Takes on some options, which begin with those that are declared already.
fn Plant.declare(edit self, options: Options) {
  proved require rules.are_extended(options, @options)
  claim identical(@options.entry_list(), options.entry_list())
  claim identical(self, Plant { ..old self, options: @options, option_index: @option_index })

  if options.size > @options.size {
    @option_index = OptionIndex.new(options)
    @options = options
  }
}

// Takes on the book's families, and removes those that are left out.
fn Plant.adopt(edit self, book: Rulebook, left_out: [Text]) {
  proved require rules.has_new_families(book, @texts)
  proved require every name in left_out { not book.defined.has(name) }
  claim @differs_only_in_rules(old self), identical(@options, old @options)
  claim every name: Text { @has_adopted(book, old self, name, left_out.has(name)) }

  for at, name in left_out {
    invariant every other: Text {
      @texts.get(other) == if left_out[..at].has(other) { none } else { (old @texts).get(other) }
    }

    @texts.swap_remove(name)
  }

  if not left_out.is_empty() or not book.families.is_empty() {
    changed = book.families.keys().filter(name => @catalog.families.has(name))
    @replace_families(changed + left_out, book.families)
  }

  spec middle = self
  for name, text in book.texts {
    invariant every other: Text {
      @texts.get(other)
        == if book.texts.has(other) and not _rest.has(other) {
          book.texts.get(other)
        } else {
          middle.texts.get(other)
        }
    }

    @texts[name] = text
  }
}
