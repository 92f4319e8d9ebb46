import ./draft { Draft }
import ./helpers { plain_steps }

const opening = "draft in en\narticle 1\n a\n b\n c\narticle 2\n d\narticle 3\n e\n f"

// Reads steps that are separated by semicolons, and gives a text to those that need one.
fn amendments(steps: Str) -> List<Amendment> {
  var lines: List<Text> = [opening]
  for step in steps.split(';') {
    lines.push(
      step.trim() + match step.words().list() {
        ["insert", "article", _] => "\n new"
        ["insert" | "reword", ..] => ": new"
        else => ""
      }
    )
  }

  plain_steps(lines.join("\n")).filter_map(step => {
    if step is :amend(amendment) { amendment } else { none }
  })
}

// Places an amendment to the opening articles, once these steps have been taken.
fn after(steps: Str, tabled: Str) -> Amendment {
  var draft = Draft.new(:en)
  for at, amendment in amendments(steps) {
    draft.amend(amendment)
    if at == 0 { draft.circulate("A") }
  }

  placed(amendments(tabled)[1], draft.revisions["A"], draft.outline, draft.wordings)
}

table Placed     | since: Str                                     | tabled: Str                          | today: Str {
  reword         | "merge articles 1 and 2"                       | "reword 2.1"                         | "reword 1.4"
  strike         | "split article 1 before paragraph 2"           | "strike paragraph 1.3"               | "strike paragraph 2.2"
  strike_article | "strike article 1"                             | "strike article 3"                   | "strike article 2"
  restored       | "insert paragraph 2.1; strike paragraph 2.1"   | "strike article 2"                   | "strike article 2"
  split          | "reword 3.2; merge articles 2 and 3"           | "split article 3 before paragraph 2" | "split article 2 before paragraph 3"
  merge          | "strike paragraph 3.1; merge articles 1 and 2" | "merge articles 2 and 3"             | "merge articles 1 and 2"
  article_late   | "insert article 2; insert paragraph 3.1"       | "insert article 2"                   | "insert article 3"
  article_first  | "strike article 1; insert paragraph 1.1"       | "insert article 2"                   | "insert article 1"
  article_last   | "strike article 3; insert article 3"           | "insert article 3"                   | "insert article 4"
  paragraph_late | "insert paragraph 1.2; strike paragraph 1.3"   | "insert paragraph 1.2"               | "insert paragraph 1.3"
  with_previous  | "split article 1 before paragraph 2"           | "insert paragraph 1.2"               | "insert paragraph 1.2"
  with_next      | "strike paragraph 3.1; insert article 3"       | "insert paragraph 3.2"               | "insert paragraph 4.1"
  article_end    | "insert paragraph 2.2; insert article 3"       | "insert paragraph 2.2"               | "insert paragraph 2.3"
  inside_merger  | "merge articles 2 and 3"                       | "insert paragraph 3.2"               | "insert paragraph 2.3"
}

test "an amendment is placed where its paragraphs now stand" {
  case = each(Placed.all)
  expect after(case.since, case.tabled) == amendments(case.today)[1]
  expect after("", case.tabled) == amendments(case.tabled)[1]
}

table Clash       | since: Str                                   | tabled: Str                          | change: Str {
  same_words      | "reword 2.1; reword 2.1"                     | "reword 2.1"                         | "paragraph 2.1 has been reworded"
  reword_struck   | "strike article 2"                           | "reword 2.1"                         | "paragraph 2.1 has been struck out"
  strike_reworded | "reword 1.2"                                 | "strike paragraph 1.2"               | "paragraph 1.2 has been reworded"
  one_reworded    | "reword 1.3"                                 | "strike article 1"                   | "paragraph 1.3 has been reworded"
  one_struck      | "strike paragraph 1.2"                       | "strike article 1"                   | "paragraph 1.2 has been struck out"
  one_added       | "insert paragraph 2.2"                       | "strike article 2"                   | "article 2 now has other paragraphs too"
  strike_merged   | "merge articles 1 and 2"                     | "strike article 2"                   | "article 2 now has other paragraphs too"
  strike_split    | "split article 3 before paragraph 2"         | "strike article 3"                   | "article 3 has been split"
  split_struck    | "strike paragraph 1.2"                       | "split article 1 before paragraph 2" | "paragraph 1.2 has been struck out"
  split_first     | "strike paragraph 1.1"                       | "split article 1 before paragraph 2" | "paragraph 1.2 now begins an article"
  merge_twice     | "merge articles 1 and 2"                     | "merge articles 1 and 2"             | "articles 1 and 2 have already been merged"
  merge_apart     | "insert article 2"                           | "merge articles 1 and 2"             | "articles 1 and 2 are no longer neighbours"
  merge_split     | "split article 1 before paragraph 2"         | "merge articles 1 and 2"             | "article 1 has been split"
  merge_replaced  | "insert paragraph 2.2; strike paragraph 2.1" | "merge articles 2 and 3"             | "article 2 has had all its paragraphs struck out"
  article_joined  | "strike article 2; merge articles 1 and 2"   | "insert article 2"                   | "paragraphs 1.3 and 3.1 are now in one article"
  end_joined      | "merge articles 1 and 2"                     | "insert paragraph 1.4"               | "paragraphs 1.3 and 2.1 are now in one article"
  no_companion    | "insert paragraph 2.2; strike paragraph 2.1" | "insert paragraph 2.2"               | "article 2 has had all its paragraphs struck out"
}

test "an overtaken amendment is refused with what has changed" {
  case = each(Clash.all)
  _ = after(case.since, case.tabled) catch Overtaken(reason) {
    expect "{reason}" == "the amendment is overtaken: the revision's {case.change}"
    return
  }

  panic("it was accepted")
}
