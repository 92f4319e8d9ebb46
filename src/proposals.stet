// The terms in which the claims say when a proposal is made, and when it's refused.
part of draft

// Whether it's free of mistakes, today or else straight after its revision was circulated.
spec fn Draft.is_sound(self, proposal: Proposal, against: Text?) -> Bool {
  match against {
    none => match proposal {
      :amend(amendment) => @can_amend(amendment)
      :restore(restoration) => @revisions.get(restoration.source) is some(source)
        and source.words_otherwise(restoration.number, @outline, @wordings)
    }
    some(name) => @revisions.get(name) is some(then) and match proposal {
      :amend(amendment) => renumbering.is_valid(amendment, then.outline)
      :restore(restoration) => @revisions.get(restoration.source) is some(source)
        and source.position <= then.position
        and source.words_otherwise(restoration.number, then.outline, then.wordings)
    }
  }
}

// A restoration is overtaken just when a rewording would be.
spec fn Draft.has_overtaken(self, proposal: Proposal, against: Text?) -> Bool {
  tabled = match proposal {
    :amend(amendment) => amendment
    :restore(restoration) => rewording_of(restoration.number)
  }

  against is some(name)
    and @revisions.get(name) is some(revision)
    and placement.is_overtaken(tabled, revision, @outline, @wordings)
}

pub spec fn Draft.can_make(self, proposal: Proposal, against: Text?) -> Bool {
  @is_sound(proposal, against) and not @has_overtaken(proposal, against)
}
