"""The secretariat's older drafting module.

A paragraph is known only by its number, a pair (article, paragraph). References are written in its
text as {3.2}, {3} or {3, 5}, and are rewritten when the numbers shift.

TextStore is still in use. Draft is kept as it was, to be compared with what replaces it, so don't
mend it: README.md lists where it goes wrong.
"""
import functools
import re

REFERENCE = re.compile(r"\{([0-9., ]+)\}")


class TextStore:
    """Holds a text for each language and key."""

    def __init__(self):
        self._texts = {}

    def put(self, language, key, text):
        self._texts.setdefault(language, {})[key] = text

    def get(self, language, key):
        return self._texts.get(language, {}).get(key)

    def pop(self, language, key):
        return self._texts[language].pop(key)

    def languages(self):
        return list(self._texts)

    def items(self, language):
        return list(self._texts.get(language, {}).items())


class Draft:
    """Parallel texts stored by number, with a flag on each translation that's outdated."""

    def __init__(self, original):
        self.original = original
        self.store = TextStore()
        self.outdated = set()  # of (language, number)

    def paragraphs(self, language):
        """Returns (number, text, is_outdated) for each text in a language, in order."""
        texts = sorted(self.store.items(language))
        return [(number, text, (language, number) in self.outdated) for number, text in texts]

    def reword(self, number, text):
        self.store.put(self.original, number, text)
        for language in self.store.languages():
            if language != self.original and self.store.get(language, number) is not None:
                self.outdated.add((language, number))

    def file_translation(self, language, number, text):
        self.store.put(language, number, text)
        self.outdated.discard((language, number))

    def insert_articles(self, first, articles):
        self._shift_articles(first, len(articles))
        for article, texts in enumerate(articles, first):
            for paragraph, text in enumerate(texts, 1):
                self.store.put(self.original, (article, paragraph), text)

    def insert_paragraph(self, number, text):
        self._shift_paragraphs(*number, 1)
        self.store.put(self.original, number, text)

    def split(self, number):
        """Makes this paragraph and the rest of its article the next article."""
        article, first = number
        self._shift_articles(article + 1, 1)
        self._move(lambda a, p: (a + 1, p - first + 1) if a == article and p >= first else (a, p))

    def merge(self, article):
        """Adds an article to the end of the one before it."""
        ahead = self._size(article - 1)
        self._move(lambda a, p: (a - 1, p + ahead) if a == article else (a, p))
        self._shift_articles(article + 1, -1)

    def strike_article(self, article):
        self._move(lambda a, p: None if a == article else (a, p))
        self._shift_articles(article + 1, -1)

    def strike_paragraph(self, number):
        article, paragraph = number
        if self._size(article) == 1:
            self.strike_article(article)
        else:
            self._move(lambda a, p: None if (a, p) == number else (a, p))
            self._shift_paragraphs(article, paragraph + 1, -1)

    def _size(self, article):
        return sum(a == article for (a, _), _ in self.store.items(self.original))

    def _shift_articles(self, first, step):
        self._shift(lambda a, p: (a + step, p) if a >= first else (a, p))

    def _shift_paragraphs(self, article, first, step):
        self._shift(lambda a, p: (a, p + step) if a == article and p >= first else (a, p))

    def _shift(self, renumber):
        """Renumbers the paragraphs, and the references to them in every language."""

        @functools.cache
        def rewrite(cited):
            if "." in cited:
                return "{%d.%d}" % renumber(*map(int, cited.split(".")))
            articles = {renumber(int(article), 0)[0] for article in cited.split(",")}
            return "{%s}" % ", ".join(map(str, sorted(articles)))

        self._move(renumber)
        for language in self.store.languages():
            for number, text in self.store.items(language):
                if "{" in text:
                    self.store.put(language, number, REFERENCE.sub(lambda match: rewrite(match[1]), text))

    def _move(self, renumber):
        """Files each text and its flag under a new number, or drops them if that's None."""
        for language in self.store.languages():
            moving = []
            for number, _ in self.store.items(language):
                destination = renumber(*number)
                if destination != number:
                    is_outdated = (language, number) in self.outdated
                    self.outdated.discard((language, number))
                    moving.append((destination, self.store.pop(language, number), is_outdated))

            for destination, text, is_outdated in moving:
                if destination is not None:
                    self.file_translation(language, destination, text)
                    if is_outdated:
                        self.outdated.add((language, destination))
