# Reviews

## 2027-01-08, at f9d098a
No bug found. Eight cases that could hurt a learner are left for the owner to decide.

### What I tried
- The built program in a terminal, against a model of my own: 2,714 answers in 14 runs, with days
  passing, and each run ended by SIGKILL, SIGTERM or SIGHUP. All 75 lessons, the review's counts,
  11 cards, 333 words after a mix-up and every saved gap and due day agreed.
- Marking, against a chart of my own: about 160,000 slips in the built-in words (one or two lookalikes,
  a lookalike with a `?`, a dropped or a replaced letter) and 200,000 random answers. None crashed, or
  was wrongly accepted or refused. A single lookalike never counted against another sign.
- Progress that's empty, cut short or another program's, and a second drill: each is refused. A linked
  folder works, but a progress.json that links out of its folder is refused. Removing the folder
  during a run brings a notice.
- Lists with UTF-16, control characters, other separators, a 1 MB meaning, and 200,000 words (no key
  took over 0.2 s). Also nine time zone settings, the years 0000 and 9999, a 3 by 2 screen and an answer
  of 500 letters.

### For the owner to decide
Most are gaps that README.md or NOTES.md names. The likeliest to matter come first.

1. **One Enter too many skips a lesson.** On a first run, press Enter twice at は. い is introduced, and
   its lesson can't be brought back, though the chart has its spelling. If both keys arrive together,
   that lesson is never drawn. Does that count as "shown" in rule 1?
2. **A missed sign can come back at once.** With ねこじた, ねずみ, いぬ and そら all due, "rekojita" is
   followed by ねずみ, which clears ね just after its correction. With the built-in list, 8 of the 19
   review words that had a missed sign came before the end. That follows the rule in NOTES.md, but
   README.md says that the sign "comes back at the end". Which is wanted?
3. **A misread small sign gets credit if the sign before it is misread too.** "jiyuu" for じゅう counts
   against ゅ. "shiyuu" has the same mistake but counts only against じ, and a due ゅ went from gap 4
   to 8. "giyuu" for きゅう is marked the same way.
4. **An answer with two explanations can bring the wrong tip and word.** Taking こ for に in ぎんこう
   gives "ginniu". The drill says "You read こ as い", and follows it with いぬ although the list has
   にく. "danni" for だんご and "rinni" for りんご are marked the same way. And "sjumi" for しゅみ, with
   j for the h beside it, counts against ゅ, whose gap went from 32 to 1.
5. **A list can give the wrong words, with no notice.** A spreadsheet's cell with a line break,
   `"いぬ","dog⏎わん is its bark"`, adds the word わん. `おはよう ございます,good morning` gives おはよう,
   with the rest as its meaning.
6. **A particle in her own list counts as misread.** "watashiwa" for わたしは gets "You read は as わ. は
   is ha.", since only seven set words take wa.
7. **A backup that's restored during a run is lost.** I copied a progress.json with 75 signs into the
   folder of a new, running drill. The next Enter replaced it with one sign, with no notice.
8. **A clock that's far behind grows a gap twice in one real day.** ね had gap 4, due on 2027-03-05. One
   right answer with `--today 2026-03-01`, and one with `--today 2027-03-01`, left it with gap 16, due
   on 2027-03-17.

## 2027-01-08, a second review, at 15d6c83
Two bugs found, both in uncommon situations, and four more cases for the owner.

### Bugs
1. **Two drills can share a progress folder once it's been replaced, and one erases the other's work.**
   - Input: start `tmp/main --data d` with no progress, press Enter, and leave it open. In another
     terminal, start afresh with `mv d old` and `tmp/main --data d`. Practice until you have six signs,
     and press Esc. Then press Enter in the first drill. Removing the folder does the same as moving it.
   - Right: one drill is refused, or the first says that it can't save. NOTES.md says "Only one drill at
     a time can use a progress folder", and rule 6 says that what she has learned isn't lost.
   - Seen: both ran, with no notice. That Enter replaced six signs and twelve answers with は and い and
     no readings. Unlike case 7 above, what's lost is progress that the program itself had saved.
2. **From 40 to 42 columns, a correction drops part or all of a built-in word's right answer.**
   - Input: at 40 columns by 24 rows, type "hashimemashite" for はじめまして. It can be the first word
     when all 75 signs are due, or put it alone in a list.
   - Right: "it reads ha ji me ma shi te". NOTES.md says that from 40 columns by 12 rows up, a built-in
     word's right answer isn't cut short unless a notice takes its room.
   - Seen: "は じ め ま し" and "it reads ha ji me ma shi", with no て and no sign of a cut, though there
     were rows to spare and no notice. "hajimemashitsu" shows only て. "itadakimasuu" for いただきます
     shows "you typed u", an empty "it reads", and none of the word.
   - It also happens to ごめんなさい, ごちそうさま and うたをうたう. At 80 columns it happens to a long phrase
     in her own list, such as ことしもどうぞよろしくおねがいいたします, for which NOTES.md promises nothing.

### What I tried
I looked where the first review didn't, and ran the built program in a terminal for all but the sweeps.
- Screens: a sweep of 918 corrections at eight widths, a crowded chart, notices and long phrases at 40
  by 12, and resizing in the middle of an answer.
- Keys: Ctrl-C, Ctrl-Z and `fg`, other control keys, Esc twice, the keypad, arrows, pasting, full-width
  letters, and an answer of 5,000 letters (0.4 s).
- 31 ways to start, with odd paths, links, pipes and settings. Also lists with a header, Anki's marks,
  or a byte-order mark in the middle.
- A save that fails part way, with and without room on quitting. Midnight passing on the real clock.
  Progress saved by a build from before the schedule, opened by this one, and then given back.
- Marking: about 80 beginners' spellings, such as "ohsaka", "gatsuko" and "kixtute". Also a sweep of
  600,000 answers with one sign replaced or left out, from 2,500 made-up words. Only 24 blamed a second
  sign, much as README.md says of じしょ.

### For the owner to decide
1. **Taking じ for ず is treated as a mix-up with づ.** "nizu" for にじ gets "You read じ as づ" and "They
   look alike: し hangs like a hook, and つ lies like a wave", even if she has met ず and not づ. With both
   met, つづく came next on six tries of six, though the list had みず and ちず. Likewise "ji" for さ or ら
   is taken as ぢ, and not じ.
2. **`+` does nothing at a correction, and can't be taken back at a word.** README.md says that it
   "brings the next sign now". At a word it drops her letters and the word, even the one that follows a
   mix-up, and only quitting avoids the new sign.
3. **A short list begins with a run of lessons and no practice.** Eight common greetings gave 16 lessons
   before the first word, though one was readable after the fourth. That's the five-word rule in NOTES.md.
4. **If the newest sign is in no readable word, the one before it has to be learned instead.** With a
   list that lacks her newest sign か, which she has learned, one right reading of ら held up the lesson
   when ら came just before か, but not when it came earlier. NOTES.md asks only that the others were
   right when last read. It costs her a few words, so it may be the note that should change.
