# A short convention on a shared river, and one session's amendments to it.
draft in en

article 1
  The Parties shall protect the river.
  Disputes are settled under paragraph {3.2}.
article 2
  Each Party shall report every year.
article 3
  A Commission is established.
  It hears disputes, using the reports under article {2}.

circulate Rev.1
translate 1.1 of Rev.1 into ar: تحمي الأطراف النهر.
translate 1.1 of Rev.1 into es: Las Partes protegerán el río.
translate 1.1 of Rev.1 into ru: Стороны охраняют реку.
translate 1.2 of Rev.1 into fr: Les différends sont réglés selon le paragraphe {3.2}.
translate 3.1 of Rev.1 into zh: 兹设立委员会。

reword 1.1: The Parties shall protect and restore the river.
split article 3 before paragraph 2
strike article 2
insert article 2
  Each Party shall monitor the water.
insert article 3
  Each Party shall publish the results under paragraph {2.1}.
merge articles 2 and 3
insert article 2
  Navigation is free.

# These were made from Rev.1, and arrive after the session.
translate 1.1 of Rev.1 into fr: Les Parties protègent le fleuve.
translate 3.1 of Rev.1 into fr: Il est créé une Commission.
