// These tests call the real Python. They pin down what it gets wrong as well as what it gets right.
import ./helpers { plain_steps }

const opening = """
  draft in en
  article 1
    a \{2.2} \{3.1} \{2, 3}
  article 2
    b
    c
  article 3
    d
  circulate A
  translate 1.1 of A into fr: A \{2.2} \{3.1} \{2, 3}
  translate 2.2 of A into fr: C
  """

// Lists a language's texts after these steps, with a star on those that are outdated.
fn after(steps: Str, language: Str) -> Text {
  var draft = OldDraft.open("en")
  for step in plain_steps("{opening}\n{steps}") { draft.apply(step) }
  draft.texts(language)
    .map(text => "{text.number}{if text.is_outdated { "*" } else { "" }} {text.text}")
    .join("; ")
}

test "an insertion shifts texts, flags and references in every language" {
  expect after("insert article 2\n e\n f", "en")
    == `1.1 a {3.2} {4.1} {3, 4}; 2.1 e; 2.2 f; 3.1 b; 3.2 c; 4.1 d`
  expect after("reword 2.2: e\ninsert paragraph 2.1: f", "fr") == `1.1 A {2.3} {3.1} {2, 3}; 2.3* C`
}

test "a reference to deleted text keeps its number" {
  expect after("strike article 2", "en") == `1.1 a {2.2} {2.1} {2}; 2.1 d`
  expect after("strike paragraph 2.1", "fr") == `1.1 A {2.1} {3.1} {2, 3}; 2.1 C`
  expect after("strike paragraph 1.1", "fr") == "1.2 C"
}

test "a reference that's written as partly struck is never renumbered" {
  expect after("reword 1.1: a \{2, struck} \{2}\ninsert article 1\n e", "en")
    .starts_with(`1.1 e; 2.1 a {2, struck} {3};`)
}

test "a reference to text that a split or a merger moves is left behind" {
  expect after("split article 2 before paragraph 2", "en")
    == `1.1 a {2.2} {4.1} {2, 4}; 2.1 b; 3.1 c; 4.1 d`
  expect after("merge articles 2 and 3", "en") == `1.1 a {2.2} {3.1} {2, 3}; 2.1 b; 2.2 c; 2.3 d`
}

test "any translation that arrives is current, under the number that it bears" {
  expect after("reword 2.2: e\ntranslate 2.2 of A into fr: late", "fr").ends_with("; 2.2 late")
  expect after("strike article 1\ntranslate 3.1 of A into fr: D", "fr") == "1.2 C; 3.1 D"
}
