# Excerpts from the King James Version.
Genesis 1:1	In the beginning God created the heaven and the earth.
Genesis 1:2	And the earth was without form, and void; and darkness was upon the face of the deep. And the Spirit of God moved upon the face of the waters.
Genesis 1:3	And God said, Let there be light: and there was light.
Genesis 1:4	And God saw the light, that it was good: and God divided the light from the darkness.
Genesis 1:5	And God called the light Day, and the darkness he called Night. And the evening and the morning were the first day.
Job 1:1	There was a man in the land of Uz, whose name was Job; and that man was perfect and upright, and one that feared God, and eschewed evil.
Job 1:2	And there were born unto him seven sons and three daughters.
Psalms 22:1	My God, my God, why hast thou forsaken me? why art thou so far from helping me, and from the words of my roaring?
Psalms 22:2	O my God, I cry in the daytime, but thou hearest not; and in the night season, and am not silent.
Psalms 22:31	They shall come, and shall declare his righteousness unto a people that shall be born, that he hath done this.
Psalms 23:1	The LORD is my shepherd; I shall not want.
Psalms 23:2	He maketh me to lie down in green pastures: he leadeth me beside the still waters.
Psalms 23:3	He restoreth my soul: he leadeth me in the paths of righteousness for his name's sake.
Psalms 23:4	Yea, though I walk through the valley of the shadow of death, I will fear no evil: for thou art with me; thy rod and thy staff they comfort me.
Psalms 23:5	Thou preparest a table before me in the presence of mine enemies: thou anointest my head with oil; my cup runneth over.
Psalms 23:6	Surely goodness and mercy shall follow me all the days of my life: and I will dwell in the house of the LORD for ever.
Joel 1:1	The word of the LORD that came to Joel the son of Pethuel.
Joel 1:2	Hear this, ye old men, and give ear, all ye inhabitants of the land. Hath this been in your days, or even in the days of your fathers?
Joel 1:3	Tell ye your children of it, and let your children tell their children, and their children another generation.
Joel 1:4	That which the palmerworm hath left hath the locust eaten; and that which the locust hath left hath the cankerworm eaten; and that which the cankerworm hath left hath the caterpiller eaten.
Joel 1:5	Awake, ye drunkards, and weep; and howl, all ye drinkers of wine, because of the new wine; for it is cut off from your mouth.
Jonah 1:1	Now the word of the LORD came unto Jonah the son of Amittai, saying,
Jonah 1:2	Arise, go to Nineveh, that great city, and cry against it; for their wickedness is come up before me.
Jonah 1:3	But Jonah rose up to flee unto Tarshish from the presence of the LORD, and went down to Joppa; and he found a ship going to Tarshish: so he paid the fare thereof, and went down into it, to go with them unto Tarshish from the presence of the LORD.
Jonah 1:4	But the LORD sent out a great wind into the sea, and there was a mighty tempest in the sea, so that the ship was like to be broken.
Jonah 1:17	Now the LORD had prepared a great fish to swallow up Jonah. And Jonah was in the belly of the fish three days and three nights.
Jonah 2:1	Then Jonah prayed unto the LORD his God out of the fish's belly,
Jonah 2:2	And said, I cried by reason of mine affliction unto the LORD, and he heard me; out of the belly of hell cried I, and thou heardest my voice.
John 1:1	In the beginning was the Word, and the Word was with God, and the Word was God.
John 1:2	The same was in the beginning with God.
John 1:3	All things were made by him; and without him was not any thing made that was made.
John 1:4	In him was life; and the life was the light of men.
John 1:5	And the light shineth in darkness; and the darkness comprehended it not.
John 2:1	And the third day there was a marriage in Cana of Galilee; and the mother of Jesus was there:
John 2:2	And both Jesus was called, and his disciples, to the marriage.
John 3:16	For God so loved the world, that he gave his only begotten Son, that whosoever believeth in him should not perish, but have everlasting life.
John 3:17	For God sent not his Son into the world to condemn the world; but that the world through him might be saved.
John 10:11	I am the good shepherd: the good shepherd giveth his life for the sheep.
1 John 1:5	This then is the message which we have heard of him, and declare unto you, that God is light, and in him is no darkness at all.
Jude 1:2	Mercy unto you, and peace, and love, be multiplied.
Jude 1:21	Keep yourselves in the love of God, looking for the mercy of our Lord Jesus Christ unto eternal life.
