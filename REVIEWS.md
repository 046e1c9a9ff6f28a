# Reviews

## 2027-01-08, at f9d098a
No bug found. Eight cases that could hurt a learner are left for the owner to decide.

### What I tried
- The built program in a terminal, against a model of my own: 2,714 answers in 14 runs, with days
  passing, and each run ended by SIGKILL, SIGTERM or SIGHUP. All 75 lessons, the review's counts,
  11 cards, 333 words after a mix-up and every saved gap and due day agreed.
- Marking, against a chart of my own: about 160,000 slips in the built-in words (one or two lookalikes,
  a lookalike with a `?`, a dropped or a replaced letter) and 200,000 random answers. None crashed, or
  was wrongly accepted or refused. A single lookalike never counted against another sign.
- Progress that's empty, cut short or another program's, and a second drill: each is refused. A linked
  folder works, but a progress.json that links out of its folder is refused. Removing the folder
  during a run brings a notice.
- Lists with UTF-16, control characters, other separators, a 1 MB meaning, and 200,000 words (no key
  took over 0.2 s). Also nine time zone settings, the years 0000 and 9999, a 3 by 2 screen and an answer
  of 500 letters.

### For the owner to decide
Most are gaps that README.md or NOTES.md names. The likeliest to matter come first.

1. **One Enter too many skips a lesson.** On a first run, press Enter twice at は. い is introduced, and
   its lesson can't be brought back, though the chart has its spelling. If both keys arrive together,
   that lesson is never drawn. Does that count as "shown" in rule 1?
2. **A missed sign can come back at once.** With ねこじた, ねずみ, いぬ and そら all due, "rekojita" is
   followed by ねずみ, which clears ね just after its correction. With the built-in list, 8 of the 19
   review words that had a missed sign came before the end. That follows the rule in NOTES.md, but
   README.md says that the sign "comes back at the end". Which is wanted?
3. **A misread small sign gets credit if the sign before it is misread too.** "jiyuu" for じゅう counts
   against ゅ. "shiyuu" has the same mistake but counts only against じ, and a due ゅ went from gap 4
   to 8. "giyuu" for きゅう is marked the same way.
4. **An answer with two explanations can bring the wrong tip and word.** Taking こ for に in ぎんこう
   gives "ginniu". The drill says "You read こ as い", and follows it with いぬ although the list has
   にく. "danni" for だんご and "rinni" for りんご are marked the same way. And "sjumi" for しゅみ, with
   j for the h beside it, counts against ゅ, whose gap went from 32 to 1.
5. **A list can give the wrong words, with no notice.** A spreadsheet's cell with a line break,
   `"いぬ","dog⏎わん is its bark"`, adds the word わん. `おはよう ございます,good morning` gives おはよう,
   with the rest as its meaning.
6. **A particle in her own list counts as misread.** "watashiwa" for わたしは gets "You read は as わ. は
   is ha.", since only seven set words take wa.
7. **A backup that's restored during a run is lost.** I copied a progress.json with 75 signs into the
   folder of a new, running drill. The next Enter replaced it with one sign, with no notice.
8. **A clock that's far behind grows a gap twice in one real day.** ね had gap 4, due on 2027-03-05. One
   right answer with `--today 2026-03-01`, and one with `--today 2027-03-01`, left it with gap 16, due
   on 2027-03-17.
