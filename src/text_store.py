"""The Python side of text_store.stet."""
import drafting


class TextStore(drafting.TextStore):
    @staticmethod
    def open():
        return TextStore()
