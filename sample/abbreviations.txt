# Where an abbreviation has several meanings, the likeliest comes first.
Gen., Gn = Genesis
Ps., Psalm = Psalms
Jo. = John, Joel, Jonah, Job
Jon. = Jonah
1 Jo. = 1 John
Jud. = Judges, Jude, Judith
Ecclus. = Sirach
