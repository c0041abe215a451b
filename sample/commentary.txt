ON THE LIGHT

1. Whoever would speak of light must begin where Moses does: “Let there be light” (Gen. i. 3). In
the next verse it is called good, and it is parted from the darkness before either has a name.

2. The evangelist begins further back, for he says, “In the beginning was the Word” (Jo. 1:1), and
in the same place he confesses that the Word is God. Moses gives the light a day to rule (Gen. 1:5),
but our author gives it a people, when he says in verse 4 that “the life was the light of men.”

3. This is to be handed on, as we are charged in Jo. 1:3. What becomes of a people that forgets may
be read in the following verse; and the prophet spares us nothing, for he names four devourers
(ibid.). Therefore he cries out to the sleepers in v. 5.

4. Yet nobody who is led need fear the dark. “The Lord is my shepherd,” says David (Ps. 22:1), and
he goes on to the valley of the shadow in verse 4. Wisdom says as much of herself (Ecclus. 24:6),
and ibid. she covers the earth like a cloud. Even he who lay “three days and three nights” in the
deep (Jo. 1:17) found a voice there, as the next verse tells.

5. Let the reader compare Jo. 3:16–17; 10:11, and close with the epistle: “God is light, and there
is no darkness in him” (I Jo. 1:5).
