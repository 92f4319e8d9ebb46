import ./passage { Number, Ordinal }

pub fn at(article: Ordinal, paragraph: Ordinal) -> Number { Number { article, paragraph } }
