#!/usr/bin/env python3
"""Runs each command of the built program, $PROGRAM, on treaties as long as the Law of the Sea.

Each scenario writes a record of its own, with 320 articles unless a number is given. Its name is
printed above the time that each of its commands takes.
"""
import os
import subprocess
import sys
import time

ARTICLES = int(sys.argv[1]) if len(sys.argv) > 1 else 320
WORDS = "The Parties shall co-operate in good faith. " * 8
NUMBERS = [(article, paragraph) for article in range(1, ARTICLES + 1) for paragraph in (1, 2, 3)]
TRANSLATED = ("ar", "es", "fr", "ru", "zh")
ALL_BUT_FRENCH = ("ar", "es", "ru", "zh")


def opening(text, is_numbered=False):
    """Gives each article three paragraphs with this text, which may follow the paragraph's number."""
    lines = ["draft in en"]
    for a, p in NUMBERS:
        if p == 1:
            lines.append(f"article {a}")
        lines.append(f"  {a}.{p} {text}" if is_numbered else f"  {text}")
    return lines


def translations(text, languages, numbers=NUMBERS):
    """Translates every paragraph of revision A into each of the languages."""
    return [f"translate {a}.{p} of A into {language}: {text}" for language in languages for a, p in numbers]


def run(lines, command, exit_code):
    """Runs the command on a record of these lines, and returns the lines that it prints."""
    with open("record", "w", encoding="utf-8") as record:
        record.write("\n".join(lines))

    start = time.monotonic()
    done = subprocess.run([os.environ["PROGRAM"], *command.split(), "record"], capture_output=True)
    assert done.returncode == exit_code, done.stderr
    print(f"  {command}: {time.monotonic() - start:.1f} s")
    return done.stdout.decode().splitlines()


def paragraphs(printed):
    return [line for line in printed if line.startswith(" ")]


def renumbering():
    """Every paragraph cites the last, and there are four amendments for each article.

    Each round leaves the numbers as they were, until the last split moves the cited paragraph.
    """
    text = f"{WORDS}{{{ARTICLES}.3}}"
    lines = opening(text) + ["circulate A"] + translations(text, ALL_BUT_FRENCH)
    for article in range(1, ARTICLES):
        lines += [f"insert article {article}", "  New.", f"strike article {article}"]
        lines += [f"split article {article} before paragraph 2", f"merge articles {article} and {article + 1}"]
    lines.append(f"reword 1.1: Reworded {{{ARTICLES}.3}}")
    lines += translations(text, ["fr"])
    lines.append(f"split article {ARTICLES} before paragraph 3")

    french = run(lines, "text fr", 0)
    assert sum(line.endswith(f"{{{ARTICLES + 1}.1}}") for line in french) == len(NUMBERS)
    assert run(lines, "flags", 1) == ["1.1: outdated in ar, es, fr, ru, zh"]

    listed = run(lines, "compare", 1)
    assert sum("reference 1 is" in line for line in listed) == 6 * len(NUMBERS)
    assert listed[-2:] == [
        "Translations that only one considers current:",
        "  1.1 fr: current only in the old module",
    ]


def whole_articles():
    """Every paragraph cites whole articles, and each article's last is replaced by an added one.

    At the end, one cited article is split before its added paragraph, and another is struck out.
    """
    text = f"{WORDS}{{{ARTICLES - 1}, {ARTICLES}}}"
    lines = opening(text) + ["circulate A"] + translations(text, ALL_BUT_FRENCH)
    for article in range(1, ARTICLES + 1):
        lines += [f"insert paragraph {article}.4: New.", f"strike paragraph {article}.3"]
    lines += [f"strike article {ARTICLES}", f"split article {ARTICLES - 1} before paragraph 3"]
    lines += translations(text, ["fr"])

    marked, citing = f"{{{ARTICLES - 1}, {ARTICLES}, struck}}", 2 * (ARTICLES - 1)
    assert sum(line.endswith(marked) for line in run(lines, "text fr", 0)) == citing
    assert sum(line.endswith("is partly to deleted text") for line in run(lines, "flags", 1)) == citing
    assert sum(line.endswith(f"{marked} in the new one") for line in run(lines, "compare", 1)) == 6 * citing


def merger_and_doubt():
    """Every paragraph cites the last two articles, and is translated while those are merged.

    So every reference takes in other text, and after a split every translation is in doubt.
    """
    text = f"{WORDS}{{{ARTICLES - 1}}} {{{ARTICLES}}}"
    alike = f"{WORDS}{{{ARTICLES - 1}}} {{{ARTICLES - 1}}}"
    merged = NUMBERS[:-3] + [(ARTICLES - 1, paragraph) for paragraph in (4, 5, 6)]
    lines = opening(text) + [f"merge articles {ARTICLES - 1} and {ARTICLES}", "circulate A"]
    lines += translations(alike, TRANSLATED, merged)

    other_text = "takes in other text after a merger"
    assert run(lines, "flags", 1) == [f"{a}.{p}: reference {nth} {other_text}" for a, p in merged for nth in (1, 2)]

    lines.append(f"split article {ARTICLES - 1} before paragraph 4")
    in_doubt = "check the order of references in ar, es, fr, ru, zh"
    assert sum(line.endswith(f" [CHECK REFERENCES] {text}") for line in run(lines, "text fr", 0)) == len(NUMBERS)
    assert run(lines, "flags", 1) == [f"{a}.{p}: {in_doubt}" for a, p in NUMBERS]


def amendments_to_a_revision():
    """All four amendments for each article are in the revision's numbers, and cite whole articles.

    Each article gives way to a new one, its first two paragraphs and an added one, and its last.
    """
    text = f"{WORDS}{{{ARTICLES}.3}} {{1, {ARTICLES}}}"
    lines = opening(text) + ["circulate A"] + translations(text, TRANSLATED)
    for article in range(1, ARTICLES + 1):
        lines += [f"insert article {article} of A", f"  {WORDS}{{{ARTICLES + 1}.3}} {{{article}}}"]
        lines.append(f"split article {article} before paragraph 3 of A")
        lines.append(f"insert paragraph {article}.3 of A: {WORDS}{{{article}.4}} {{{article}}}")
        lines.append(f"reword {article}.1 of A: {text}")

    last = 3 * ARTICLES
    today = f"{WORDS}{{{last}.1}} {{2, 3, {last - 1}, {last}}}"
    expected = []
    for new in range(1, last, 3):
        expected += [f"  {new}.1 {WORDS}{{{last}.1}} {{{new}}}", f"  {new + 1}.1 {today}", f"  {new + 1}.2 {today}"]
        expected += [f"  {new + 1}.3 {WORDS}{{{new + 2}.1}} {{{new + 1}, {new + 2}}}", f"  {new + 2}.1 {today}"]
    assert paragraphs(run(lines, "text en", 0)) == expected
    assert sum(line.endswith("outdated in ar, es, fr, ru, zh") for line in run(lines, "flags", 1)) == ARTICLES


def restorations():
    """Every paragraph is reworded, the last article is split, and then each is restored.

    The restorations are by turns in today's numbers and in a revision's.
    """
    text = f"{WORDS}{{{ARTICLES}.3}} {{1, {ARTICLES}}}"
    lines = opening(text, is_numbered=True) + ["circulate A"] + translations(text, TRANSLATED)
    lines += [f"reword {a}.{p}: Other words." for a, p in NUMBERS]
    lines += ["circulate B", f"split article {ARTICLES} before paragraph 3"]
    lines += [f"restore {a}.{p} from A" + (" of B" if p != 2 else "") for a, p in NUMBERS]

    today = f"{WORDS}{{{ARTICLES + 1}.1}} {{1, {ARTICLES}, {ARTICLES + 1}}}"
    moves = list(zip(NUMBERS[:-1] + [(ARTICLES + 1, 1)], NUMBERS))
    expected = [f"  {a}.{p} {was[0]}.{was[1]} {today}" for (a, p), was in moves]
    assert paragraphs(run(lines, "text en", 0)) == expected
    assert run(lines, "flags", 1) == [f"{a}.{p}: outdated in ar, es, fr, ru, zh" for (a, p), _ in moves]

    # The older module is given today's references in the original, and its translations keep stale ones.
    listed = run(lines, "compare", 1)[1:]
    assert len(listed) == 5 * 2 * len(NUMBERS) and not any(" en: " in line for line in listed)


for scenario in (renumbering, whole_articles, merger_and_doubt, amendments_to_a_revision, restorations):
    print(scenario.__name__)
    scenario()
