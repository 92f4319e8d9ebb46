"""The secretariat's older drafting module."""


class TextStore:
    """Holds a text for each language and key."""

    def __init__(self):
        self._texts = {}

    def put(self, language, key, text):
        self._texts.setdefault(language, {})[key] = text

    def get(self, language, key):
        return self._texts.get(language, {}).get(key)
