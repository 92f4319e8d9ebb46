// Circulating the draft as a revision.
part of draft

// The revision that the draft would be if it were circulated now.
fn Draft.as_revision(self) -> Revision {
  Revision {
    outline: @outline,
    wordings: @wordings,
    change_count: @changes.size,
    position: @revisions.size,
  }
}

pub fn Draft.circulate(edit self, name: Str) {
  claim succeeds == not (old @revisions).has(name)
  claim identical(self, Draft { ..old self, revisions: @revisions, vacated: @vacated })
  claim @vacated == if succeeds { none } else { old @vacated }
  claim if succeeds {
    @revisions.get(name) == Revision {
      outline: @outline,
      wordings: @wordings,
      change_count: @changes.size,
      position: old @revisions.size,
    }
  }

  if @revisions.has(name) { fail Refusal.revision_exists(name) }
  @revisions[name] = @as_revision()
  @vacated = none
}
