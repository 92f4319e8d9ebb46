// The older module's text store, which still holds all the words. text_store.py answers the port.

pub foreign type TextStore

pub port TextStores {
  TextStore.open() -> TextStore
  TextStore.put(edit self, language: Str, key: Str, text: Str)
  TextStore.get(self, language: Str, key: Str) readonly -> Text?
}
