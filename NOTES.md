# Notes

## Rules that must always hold
1. I'm never asked to read a word with a sign that I haven't been shown.
2. If I spell each sound in any of its listed ways, my answer is right. Otherwise it isn't.
3. A mistake counts only against the signs that it affects. If I take one sign for another, that's
   the one that I was shown.
4. No other sign would have let me read more new words than the one that I'm taught next.
5. I'm never stuck: there's always a word to read, and reading well brings every word of the list.
6. What I've learned, and when it's due, isn't lost, however the program stops.
7. Every line of my list that isn't blank, a comment or a repeat is either read or reported as
   skipped.
8. A sign's gap grows at most once a day, and only when it was due and I read it right, however often
   I restart.
9. No due sign that I can practice is passed over, and if I read well, the review takes no more words
   than there are due signs.
10. Outside a review, when I take a sign for its lookalike and there's a word to ask for it, that word
    comes next.
11. A drill never erases saved progress that it hasn't seen.
12. A sign counts as introduced only after I've had half a second to see its lesson.
13. A correction never leaves out part of the word without showing that it has.

## Other rules

### Signs and words
- が, ぱ and each of the small ゃ, ゅ, ょ and っ are introduced on their own.
- When signs unlock equally many words, the one whose words are nearest to readable comes first. A
  sign that no word in the list has is never introduced.
- Outside a review, the next sign comes when the newest one is learned and each of the others was
  right when last read, or while fewer than five words can be read. A sign that's in no readable word
  is left out of this. So if the newest is in none, the latest sign that is in one has to be learned in
  its place.
- Most ordinary words are chosen for a sign that needs work. The same word comes twice running only
  if it's the only one, or if past midnight it's the only word of a lone due sign that doesn't have
  gap 0.

### Keys
- Capitals count as small letters, and Enter does nothing on an empty answer. Spaces, digits, other
  punctuation and pasted text are ignored.
- A lesson's half second runs from when it's drawn. It pauses while the chart is open or Ctrl-Z has
  suspended the drill, and then goes on. An earlier Enter isn't kept, and doesn't clear a notice.
- Only Esc leaves a line about the review, and not if her latest progress can't be saved.

### Misread signs
- A sign that's misread anywhere in a word counts as misread, for both its run of right readings and
  its gap, even if it's read right elsewhere in that word.
- A wrong ji or zu is taken as whichever of its two signs looks like the one shown, even if she hasn't
  met it, and otherwise as じ or ず.
- An extra letter between two sounds counts against no sign, unless it turns a neighbor into another
  sound, as "shito" does in ひと. One inside a sound may count against one sign of that sound. If extra
  letters are the only fault, each sign still adds to its run.
- One `?` for a whole combined or doubled sound, as in "?u" for じゅう, counts against each of its signs.
- Joining a large や, ゆ or よ to the sign before it, as in "byo" for びよ, counts against the large sign.
- A sign isn't blamed for suiting a neighbor that's misread, as っ does in "kisso" for きって, and ん
  in "mimma" for みんな.
- A sign whose two letters are swapped has no bearing on the next one, so ゃ is right in "hsa" for
  しゃ, and よ in "ihyo" for ひよ. An answer that's right but for two swapped neighboring letters of one
  sign counts against no other sign, unless taking one sign for another, or not seeing one, gives the
  very same answer, as with "siho" for しお. If it's also right but for an extra letter, as "ahsi" is
  for あし and "tusyoi" for つよい, it counts against no sign.

### Mix-ups
- A mix-up is taking a sign for one that brings a tip. Both signs get more practice until it's
  forgotten, since only a sign's last twelve readings are kept.
- Among the words that could follow a mix-up, ties fall at random, however lately they were asked. No
  such word follows if the mix-up's own word showed the review's count, or if a review or its card
  comes after the correction, as can happen past midnight. Nor is it kept for later, or for the next
  run.

### The review
- A review word is a readable word with a due sign, other than the one just answered. It has the most
  urgent sign that those words have: the earliest due day comes first, but gap 0 comes last, again by
  its day. Of such words it has the most different due signs, with ties at random. If there's none,
  an ordinary word comes between, and shows the count too.
- A due sign that's in no readable word stays due and is marked in the chart, but isn't counted.
- The card after a review counts each due sign that she has answered since the program started, or
  since the last card, once. One that had gap 0 in that time, even from an earlier run, isn't
  remembered. With no such answer there's no card.
- Past midnight, the word and the count on the screen stay until Enter. The chart and the line that
  Esc leaves go by the new day at once.
- A due day that's more than 60 days ahead stays in the file until the sign is answered. So a run with
  a clock that's far behind moves only the signs that she answers, and a sign that she doesn't answer
  stops being due once its day is within 60 days.
- If her time zone isn't known to the machine, a notice says so, and days go by UTC.

### Screens
- A word's meaning isn't shown while she's answering it, so a list's only word is praised with just
  a tick.
- If a は that takes wa is missed, the correction says "は is usually ha, but at the end of this word
  it's said wa."
- A correction says "Type every sign, even in a long vowel." once, if う is left out or typed o after
  a sound of the word that ends in o, う is left out after one that ends in u, or い is left out or
  typed e after one that ends in e. A `?` for the sign doesn't bring this remark.
- From 40 columns by 12 rows up, the review's count and its card's two sentences are whole. So are a
  new sign's spellings, and a built-in word's signs and reading in a correction, whatever she typed,
  unless a notice takes their room.
- A long meaning is cut short. So are tips, examples, remarks and a card's forgotten signs, if there's
  no room for them. In a correction, the remarks and the meaning give way first, then her answer where
  it's wider than the word, and last the word. A phrase that's still too long keeps the rows with
  mistakes, and then those nearest the first. "…" marks each place where something is left out.

### Lists
- A line of a list is skipped, with a notice, if its word has anything but the 75 signs (such as
  katakana, ー or ぁ), has a small sign with no sound to change (as in あっ), or opens a quote and
  doesn't end with the closing one. A list with no words is refused.
- A repeated word keeps its first meaning, and it's the same word with or without quotes.
- A meaning is quoted if its opening quote is just after a comma or a tab, and its closing quote is
  just before a comma, a tab or the line's end. It's then only what's inside, where `""` stands for
  one `"`. Any other meaning keeps its quotes, even after a comma and a space. 、 counts as a comma
  between a word and its meaning, and nowhere else.

### Saving
- A second drill on a progress folder is refused, unless the folder was replaced after the first began.
- A damaged progress file is left alone, and the program won't start until it's mended or removed.
- A progress file that's a link out of its folder is refused with one line and exit status 1, and during
  a run it fails the save. A linked folder, and a link to a file inside the folder, are followed.
- The signs of a progress file from before the schedule have gap 1, and are due on the day that it's
  opened. That's saved with her first answer or lesson.
- If a save fails, the drill says so and goes on. It tries again at the next change, and on quitting,
  but quitting with nothing left to save doesn't look at the file. If the file holds anything but what
  this drill last read or wrote, the reason is "it was changed outside this drill, so quit and start
  again". A missing file is written afresh, but a missing folder isn't.
