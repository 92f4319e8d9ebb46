"""The Python side of old_draft.stet."""
import drafting
from stet import Number, OldText


def pair(number):
    return (number.article, number.paragraph)


class OldDraft:
    def __init__(self, original):
        self.draft = drafting.Draft(original)

    @staticmethod
    def open(original):
        return OldDraft(original)

    def insert_articles(self, first, articles):
        self.draft.insert_articles(first, articles)

    def insert_paragraph(self, number, text):
        self.draft.insert_paragraph(pair(number), text)

    def reword(self, number, text):
        self.draft.reword(pair(number), text)

    def split(self, number):
        self.draft.split(pair(number))

    def merge(self, article):
        self.draft.merge(article)

    def strike_article(self, article):
        self.draft.strike_article(article)

    def strike_paragraph(self, number):
        self.draft.strike_paragraph(pair(number))

    def file_translation(self, language, number, text):
        self.draft.file_translation(language, pair(number), text)

    def texts(self, language):
        return [
            OldText(Number(*number), text, is_outdated)
            for number, text, is_outdated in self.draft.paragraphs(language)
        ]
