#!/usr/bin/env python3
"""Runs each command of the built program, $PROGRAM, on a treaty as long as the Law of the Sea.

It has 320 articles unless a number is given, all translated, and then four amendments for each.
A second record, with two for each, has references to whole articles. In a third, every reference
takes in other text, and then every translation is in doubt. In a fourth, every amendment is to the
first revision. In a fifth, every paragraph is reworded and then restored.
"""
import os
import subprocess
import sys
import time

ARTICLES = int(sys.argv[1]) if len(sys.argv) > 1 else 320
WORDS = "The Parties shall co-operate in good faith. " * 8
NUMBERS = [(article, paragraph) for article in range(1, ARTICLES + 1) for paragraph in (1, 2, 3)]
TEXT = f"{WORDS}{{{ARTICLES}.3}}"


def translations(language):
    return [f"translate {a}.{p} of A into {language}: {TEXT}" for a, p in NUMBERS]


def write_record(lines):
    with open("record", "w", encoding="utf-8") as record:
        record.write("\n".join(lines))


def run(expected_code, *arguments):
    start = time.monotonic()
    done = subprocess.run([os.environ["PROGRAM"], *arguments, "record"], capture_output=True)
    assert done.returncode == expected_code, done.stderr
    print(f"{' '.join(arguments)}: {time.monotonic() - start:.1f} s")
    return done.stdout.decode().splitlines()


lines = ["draft in en"]
for article in range(1, ARTICLES + 1):
    lines += [f"article {article}"] + [f"  {TEXT}"] * 3
lines.append("circulate A")
for language in ("ar", "es", "ru", "zh"):
    lines += translations(language)

# Each round leaves the numbers as they were, until the last split moves the paragraph that all cite.
for article in range(1, ARTICLES):
    lines += [f"insert article {article}", "  New.", f"strike article {article}"]
    lines += [f"split article {article} before paragraph 2", f"merge articles {article} and {article + 1}"]
lines.append(f"reword 1.1: Reworded {{{ARTICLES}.3}}")
lines += translations("fr")
lines.append(f"split article {ARTICLES} before paragraph 3")
write_record(lines)

french = run(0, "text", "fr")
assert sum(line.endswith(f"{{{ARTICLES + 1}.1}}") for line in french) == len(NUMBERS)
assert run(1, "flags") == ["1.1: outdated in ar, es, fr, ru, zh"]

listed = run(1, "compare")
assert sum("reference 1 is" in line for line in listed) == 6 * len(NUMBERS)
assert listed[-2:] == [
    "Translations that only one considers current:",
    "  1.1 fr: current only in the old module",
]

# Now every paragraph cites whole articles. Each article's last paragraph is replaced by an added one,
# and at the end one cited article is split before its added paragraph, and another is struck out.
TEXT = f"{WORDS}{{{ARTICLES - 1}, {ARTICLES}}}"
lines = ["draft in en"]
for article in range(1, ARTICLES + 1):
    lines += [f"article {article}"] + [f"  {TEXT}"] * 3
lines.append("circulate A")
for language in ("ar", "es", "ru", "zh"):
    lines += translations(language)
for article in range(1, ARTICLES + 1):
    lines += [f"insert paragraph {article}.4: New.", f"strike paragraph {article}.3"]
lines += [f"strike article {ARTICLES}", f"split article {ARTICLES - 1} before paragraph 3"]
lines += translations("fr")
write_record(lines)

marked, citing = f"{{{ARTICLES - 1}, {ARTICLES}, struck}}", 2 * (ARTICLES - 1)
assert sum(line.endswith(marked) for line in run(0, "text", "fr")) == citing
assert sum(line.endswith("is partly to deleted text") for line in run(1, "flags")) == citing
assert sum(line.endswith(f"{marked} in the new one") for line in run(1, "compare")) == 6 * citing

# Now every paragraph cites the last two articles, and is translated while those are merged.
TEXT = f"{WORDS}{{{ARTICLES - 1}}} {{{ARTICLES}}}"
lines = ["draft in en"]
for article in range(1, ARTICLES + 1):
    lines += [f"article {article}"] + [f"  {TEXT}"] * 3
lines += [f"merge articles {ARTICLES - 1} and {ARTICLES}", "circulate A"]
alike = f"{WORDS}{{{ARTICLES - 1}}} {{{ARTICLES - 1}}}"
merged = NUMBERS[:-3] + [(ARTICLES - 1, paragraph) for paragraph in (4, 5, 6)]
for language in ("ar", "es", "fr", "ru", "zh"):
    lines += [f"translate {a}.{p} of A into {language}: {alike}" for a, p in merged]
write_record(lines)

other_text = "takes in other text after a merger"
assert run(1, "flags") == [f"{a}.{p}: reference {nth} {other_text}" for a, p in merged for nth in (1, 2)]

lines.append(f"split article {ARTICLES - 1} before paragraph 4")
write_record(lines)

assert sum(line.endswith(f" [CHECK REFERENCES] {TEXT}") for line in run(0, "text", "fr")) == len(NUMBERS)
assert run(1, "flags") == [f"{a}.{p}: check the order of references in ar, es, fr, ru, zh" for a, p in NUMBERS]

# Now all four amendments for each article are in the revision's numbers, and cite whole articles.
# Each article gives way to a new one, its first two paragraphs and an added one, and its last.
TEXT = f"{WORDS}{{{ARTICLES}.3}} {{1, {ARTICLES}}}"
lines = ["draft in en"]
for article in range(1, ARTICLES + 1):
    lines += [f"article {article}"] + [f"  {TEXT}"] * 3
lines.append("circulate A")
for language in ("ar", "es", "fr", "ru", "zh"):
    lines += translations(language)
for article in range(1, ARTICLES + 1):
    lines += [f"insert article {article} of A", f"  {WORDS}{{{ARTICLES + 1}.3}} {{{article}}}"]
    lines.append(f"split article {article} before paragraph 3 of A")
    lines.append(f"insert paragraph {article}.3 of A: {WORDS}{{{article}.4}} {{{article}}}")
    lines.append(f"reword {article}.1 of A: {TEXT}")
write_record(lines)

last = 3 * ARTICLES
today = f"{WORDS}{{{last}.1}} {{2, 3, {last - 1}, {last}}}"
expected = []
for new in range(1, last, 3):
    expected += [f"  {new}.1 {WORDS}{{{last}.1}} {{{new}}}", f"  {new + 1}.1 {today}", f"  {new + 1}.2 {today}"]
    expected += [f"  {new + 1}.3 {WORDS}{{{new + 2}.1}} {{{new + 1}, {new + 2}}}", f"  {new + 2}.1 {today}"]
assert [line for line in run(0, "text", "en") if line.startswith(" ")] == expected
assert sum(line.endswith("outdated in ar, es, fr, ru, zh") for line in run(1, "flags")) == ARTICLES

# Now every paragraph is reworded, the last article is split, and then each is restored, by turns in
# today's numbers and in a revision's.
lines = ["draft in en"]
for article in range(1, ARTICLES + 1):
    lines += [f"article {article}"] + [f"  {article}.{p} {TEXT}" for p in (1, 2, 3)]
lines.append("circulate A")
for language in ("ar", "es", "fr", "ru", "zh"):
    lines += translations(language)
lines += [f"reword {a}.{p}: Other words." for a, p in NUMBERS]
lines += ["circulate B", f"split article {ARTICLES} before paragraph 3"]
lines += [f"restore {a}.{p} from A" + (" of B" if p != 2 else "") for a, p in NUMBERS]
write_record(lines)

today = f"{WORDS}{{{ARTICLES + 1}.1}} {{1, {ARTICLES}, {ARTICLES + 1}}}"
moves = list(zip(NUMBERS[:-1] + [(ARTICLES + 1, 1)], NUMBERS))
expected = [f"  {a}.{p} {was[0]}.{was[1]} {today}" for (a, p), was in moves]
assert [line for line in run(0, "text", "en") if line.startswith(" ")] == expected
assert run(1, "flags") == [f"{a}.{p}: outdated in ar, es, fr, ru, zh" for (a, p), _ in moves]

# The older module is given today's references in the original, and its translations keep stale ones.
listed = run(1, "compare")[1:]
assert len(listed) == 5 * 2 * len(NUMBERS) and not any(" en: " in line for line in listed)
