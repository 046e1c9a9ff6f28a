# Notes

## Open questions
- SPEC.md accepts "all the spellings listed for a sound", but has no list. The program lists the
  Hepburn, Kunrei and Nihon spellings, and the usual keyboard ones for ん and じゃ. Is that the list
  that was meant?
- Should a long vowel be accepted as it's often printed, as in Tokyo or Tōkyō? For now it isn't.
  Every sign has to be typed (toukyou), since the drill is about reading each one.

## Rules that must always hold
1. I'm never asked to read a word with a sign that I haven't been shown.
2. If I spell each sound in any of its listed ways, my answer is right. Otherwise it isn't.
3. A mistake counts only against the signs that it affects.
4. No other sign would have let me read more new words than the one that I'm taught next.
5. I'm never stuck: there's always a word to read, and reading well brings every word of the list.
6. What I've learned isn't lost, however the program stops.
