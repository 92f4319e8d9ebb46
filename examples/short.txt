draft in en
article 1
  Disputes are settled under paragraph {2.2}.
article 2
  A Commission is established.
  It hears disputes.

circulate Rev.1
reword 2.1: A Commission of five members is established.
split article 2 before paragraph 2
translate 2.1 of Rev.1 into fr: Il est créé une Commission.
