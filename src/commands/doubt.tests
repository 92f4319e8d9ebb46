// Translations whose references may have changed places.
import server/scenarios
import ../main { printed, record_of, run_on, with_tool }

const prevails = `Article {2} prevails over article {3}.`
const drinking = "Drinking water comes first."
const irrigation = "Irrigation is free."
const water: List<List<Text>> = [[prevails], [drinking], [irrigation]]

const yields = `L'article {2} cède devant l'article {2}.`

// The French names article 3 first, but it's made while both references read {2}.
const swapped: List<Str> = [
  "merge articles 2 and 3",
  "circulate Rev.1",
  `translate 1.1 of Rev.1 into fr: L'article {2} cède devant l'article {2}.`,
  "split article 2 before paragraph 2",
]

const untranslated: List<Str> = [
  "",
  "Article 2",
  "  2.1 [NOT TRANSLATED]",
  "",
  "Article 3",
  "  3.1 [NOT TRANSLATED]",
]

test "text warns when references that read the same for the translator come apart" with scenarios {
  with_tool(() => {
    record = record_of(water, swapped)
    french: List<Str> = [
      "Article 1",
      `  1.1 [CHECK REFERENCES] L'article {2} cède devant l'article {3}.`,
    ]

    expect run_on("text fr", record) == printed(0, french + untranslated)
    expect run_on("text en", record).stdout.starts_with("Article 1\n  1.1 {prevails}\n")
  })
}

test "a translation is judged by its own revision, whenever it arrives" with scenarios {
  with_tool(() => {
    record = record_of(water, [
      "circulate Rev.1",
      "merge articles 2 and 3",
      "circulate Rev.2",
      `translate 1.1 of Rev.1 into ru: Статья {3} уступает статье {2}.`,
      `translate 1.1 of Rev.1 into zh: 第{2}条优先于第{3}条。`,
      "translate 1.1 of Rev.2 into fr: {yields}",
      "split article 2 before paragraph 2",
      "circulate Rev.3",
      `translate 1.1 of Rev.2 into es: El artículo {2} prevalece sobre el artículo {2}.`,
      `translate 1.1 of Rev.2 into zh: 第{2}条优先于第{2}条。`,
      `translate 1.1 of Rev.3 into fr: L'article {3} cède devant l'article {2}.`,
    ])

    expect run_on("flags", record) == printed(1, [
      "1.1: check the order of references in es, zh",
      "1.1: not translated into ar",
      "2.1: not translated into ar, es, fr, ru, zh",
      "3.1: not translated into ar, es, fr, ru, zh",
    ])
  })
}

test "flags warns after deleted text, and before translations that are due" with scenarios {
  with_tool(() => {
    record = record_of(water, [
      "circulate Rev.1",
      `translate 1.1 of Rev.1 into es: El artículo {2} prevalece sobre el artículo {3}.`,
      `reword 1.1: Article {2} always prevails over article {3}.`,
      "merge articles 2 and 3",
      "circulate Rev.2",
      `translate 1.1 of Rev.2 into fr: L'article {2} cède toujours devant l'article {2}.`,
      "strike paragraph 2.2",
    ])

    expect run_on("flags", record) == printed(1, [
      "1.1: reference 2 is to deleted text",
      "1.1: check the order of references in fr",
      "1.1: outdated in es",
      "1.1: not translated into ar, ru, zh",
      "2.1: not translated into ar, es, fr, ru, zh",
    ])
  })
}

test "the warning alone makes flags exit with 1" with scenarios {
  with_tool(() => {
    var steps: List<Text> = ["merge articles 2 and 3", "circulate A"]
    for code in ["zh", "ru", "fr", "es", "ar"] {
      for (number, words) in [("1.1", yields), ("2.1", "a"), ("2.2", "b")] {
        steps.push("translate {number} of A into {code}: {words}")
      }
    }

    merged = record_of(water, [steps.join("\n")])
    expect run_on("flags", merged) == printed(1, [
      "1.1: reference 1 takes in other text after a merger",
      "1.1: reference 2 takes in other text after a merger",
    ])
    expect run_on("flags", merged + "split article 2 before paragraph 2")
      == printed(1, ["1.1: check the order of references in ar, es, fr, ru, zh"])
  })
}

test "there's no warning on an outdated text, or on one that cites an article twice"
    with scenarios {
  with_tool(() => {
    record = record_of(
      [[prevails, `Article {2} applies as article {2} provides.`], [drinking], [irrigation]],
      [
        "merge articles 2 and 3",
        "circulate Rev.1",
        "translate 1.1 of Rev.1 into fr: {yields}",
        `translate 1.2 of Rev.1 into fr: L'article {2} s'applique comme le prévoit l'article {2}.`,
        "split article 2 before paragraph 2",
        `reword 1.1: Article {2} always prevails over article {3}.`,
      ],
    )

    french: List<Str> = [
      "Article 1",
      `  1.1 [OUTDATED] L'article {2} cède devant l'article {3}.`,
      `  1.2 L'article {2} s'applique comme le prévoit l'article {2}.`,
    ]

    expect run_on("text fr", record) == printed(0, french + untranslated)
    expect not run_on("flags", record).stdout.contains("check")
  })
}

test "the warning goes when the references read the same again" with scenarios {
  with_tool(() => {
    steps = swapped + ["merge articles 2 and 3", "insert article 2\n  The river is shared."]
    french: List<Str> = ["Article 1", `  1.1 L'article {3} cède devant l'article {3}.`]
    expect run_on("text fr", record_of(water, steps))
      == printed(0, french + untranslated + ["  3.2 [NOT TRANSLATED]"])
  })
}

test "compare takes a translation in doubt as current" with scenarios {
  with_tool(() => {
    expect run_on("compare", record_of(water, swapped)) == printed(1, [
      "References that point to different places:",
      `  1.1 en: reference 2 is {4} in the old module, and {3} in the new one`,
      `  1.1 fr: reference 2 is {2} in the old module, and {3} in the new one`,
    ])
  })
}
