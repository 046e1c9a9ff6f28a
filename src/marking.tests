import sim
import ./answer { is_right }
import ./kana { Kana }
import ./reference
import ./word { glyphs }
import ./word_list { built_in }

// Shows each piece as its sign and letters, and then what's wrong with it: ! if it's garbled, - if
// it's skipped, or the sign that it was taken for.
fn divided(text: Str, typed: Answer) -> Text {
  pieces = divide(Word.parse(text), typed).map(piece => {
    mark = piece.mark else return "+{piece.letters}"
    verdict = match mark.reading {
      :right => ""
      :skipped => "-"
      :garbled => "!"
      :mistaken_for(other) => ">{other}"
    }

    "{mark.sign}{piece.letters}{verdict}"
  })

  pieces.join(" ")
}

test "a misread sign leaves its neighbors alone, whatever the lengths" {
  expect divided("ねこ", "reko") == "ねre>れ こko"
  expect divided("さかな", "chikana") == "さchi>ち かka なna"
  expect divided("つくえ", "ukue") == "つu>う くku えe"
  expect divided("ひと", "shito") == "ひshi>し とto"
  expect divided("やま", "kyama") == "やkya! まma"
}

test "part of a misread sound earns nothing" {
  expect divided("あい", "kaki") == "あka>か いki>き"
  expect divided("あお", "oa") == "あo>お おa>あ"
}

test "of two signs with one spelling, the lookalike is suspected" {
  expect divided("つき", "zuki") == "つzu>づ きki"
  expect divided("すき", "zuki") == "すzu>ず きki"
}

test "a skipped sign doesn't shift the rest" {
  expect divided("さかな", "sana") == "さsa か- なna"
  expect divided("おかあさん", "okasan") == "おo かka あ- さsa んn"
  expect divided("とうきょう", "tokyo") == "とto う- きk ょyo う-"
  expect divided("おんな", "ona") == "おo ん- なna"
}

test "an answer that stops early keeps what it has read" {
  expect divided("にほんご", "ni") == "にni ほ- ん- ご-"
  expect divided("はっぴょう", "hap") == "はha っp ぴ- ょ- う-"
}

test "a question mark stands for one sign" {
  expect divided("もも", "?mo") == "も?- もmo"
  expect divided("きゃく", "?yaku") == "き?- ゃya くku"
}

test "one question mark, or one plain sound, can stand for a whole combined sound" {
  expect divided("じゅう", "?u") == "じ?- ゅ- うu"
  expect divided("じゅう", "??") == "じ?- ゅ- う?-"
  expect divided("しゅうまつ", "saumatsu") == "しsa>さ ゅ- うu まma つtsu"
  expect divided("じゅう", "ju") == "じj ゅu う-"
}

test "a typo counts against its own sign" {
  expect divided("ねこ", "nwko") == "ねnw! こko"
  expect divided("ねこ", "enko") == "ねen! こko"
  expect divided("すし", "sush") == "すsu しsh!"
  expect divided("ほんや", "homya") == "ほho んm! やya"
}

test "two letters of a sign that are swapped count against that sign" {
  expect divided("だいがく", "adigaku") == "だad! いi がga くku"
  expect divided("おちゃ", "ohca") == "おo ちhc! ゃa"
  expect divided("すっぱい", "supapi") == "すsu っp ぱap! いi"
}

test "a swap that leaves a consonant before a glide or a large よ counts against its own sign" {
  expect divided("いしゃ", "ihsa") == "いi しhs! ゃa"
  expect divided("じしょ", "jihso") == "じji しhs! ょo"
  expect divided("いっしょ", "ishso") == "いi っs しhs! ょo"
  expect divided("ひよこ", "ihyoko") == "ひih! よyo こko"
}

test "a swap isn't suspected where an extra letter or one misread sign gives the answer" {
  expect divided("あし", "ahsi") == "あa +h しsi"
  expect divided("ひよこ", "hyoko") == "ひh よyo>ょ こko"
  expect divided("しお", "siho") == "しsi おho>ほ"
  expect divided("ざんねん", "zanenn") == "ざza ん- ねne んnn"
  expect divided("つよい", "tusyoi") == "つtu +s よyo いi"
}

test "extra letters count against no sign" {
  expect divided("ねこ", "nekko") == "ねne +k こko"
  expect divided("ねこ", "nekoshi") == "ねne こko +shi"
  expect divided("しゃしん", "shaashin") == "しsh ゃa +a しshi んn"
}

test "a stray letter doesn't change how a glide should be spelled" {
  expect divided("ひゃく", "shyaku") == "ひsh>し ゃya くku"
  expect divided("やひゅよば", "yshyuyoba") == "やys! ひh ゅyu よyo ばba"
  expect divided("やひゅよば", "yshuyoba") == "やys! ひh ゅu! よyo ばba"
}

test "the two halves of a combined sound are marked apart" {
  expect divided("きゃく", "kyuku") == "きk ゃyu>ゅ くku"
  expect divided("きゃく", "gyaku") == "きg>ぎ ゃya くku"
  expect divided("きゃく", "kaku") == "きk ゃa! くku"
  expect divided("いしゃ", "icha") == "いi しch>ち ゃa"
  expect divided("いしゃ", "isyo") == "いi しs ゃyo>ょ"
  expect divided("いしゃ", "idha") == "いi しdh! ゃa"
  expect divided("ちきゅう", "chiyuu") == "ちchi き- ゅyu うu"
  expect divided("いしゃ", "ishi") == "いi しshi ゃ-"
}

test "small and large signs are mistaken both ways" {
  expect divided("びょういん", "biyouin") == "びbi ょyo>よ うu いi んn"
  expect divided("びよういん", "byouin") == "びb よyo>ょ うu いi んn"
  expect divided("きって", "kitsute") == "きki っtsu>つ てte"
  expect divided("いつか", "ikka") == "いi つk>っ かka"
}

test "a small sign that's sounded apart is misread, even if the large one is misread too" {
  expect divided("じゅう", "shiyuu") == "じshi>し ゅyu>ゆ うu"
  expect divided("きゅう", "giyuu") == "きgi>ぎ ゅyu>ゆ うu"
  expect divided("びょういん", "hiyouin") == "びhi>ひ ょyo>よ うu いi んn"
}

test "it keeps its credit if she joins it, or reads nothing before it that it could join" {
  expect divided("じゅう", "shuu") == "じsh>し ゅu うu"
  expect divided("じゅう", "?yuu") == "じ?- ゅyu うu"
  expect divided("きょう", "sayou") == "きsa>さ ょyo うu"
  expect divided("しゃしん", "hsashin") == "しhs! ゃa しshi んn"
}

test "a y after sh or ch is an extra letter, and not a large sign" {
  expect divided("しゃしん", "shyashin") == "しsh +y ゃa しshi んn"
  expect divided("ちょう", "chyou") == "ちch +y ょo うu"
}

test "a doubled consonant is marked apart from the sign that it doubles" {
  expect divided("きって", "kite") == "きki っ- てte"
  expect divided("みっつ", "mitu") == "みmi っ- つtu"
  expect divided("きって", "kisso") == "きki っs てso>そ"
  expect divided("きって", "kitye") == "きki っt てye!"
  expect divided("きって", "kikte") == "きki っk! てte"
  expect divided("まっちゃ", "matchu") == "まma っt ちch ゃu>ゅ"
  expect divided("まっちゃ", "macha") == "まma っ- ちch ゃa"
}

test "other spellings are still right in a wrong answer" {
  expect divided("しんぶん", "simpunn") == "しsi んm ぶpu>ぷ んnn"
  expect divided("こんにちは", "konnisawa") == "こko んn にni ちsa>さ はwa"
  expect divided("みんな", "mimma") == "みmi んm なma>ま"
}

fn blamed(pieces: [Piece]) -> List<Kana> {
  pieces.filter_map(piece => piece.mark).filter(mark => mark.reading != :right).map(m => m.sign)
}

fn any_spellings(word: Word) -> List<Text> {
  word.sounds().map(sound => sound.spellings[Sim.below(sound.spellings.size)])
}

test "no letter or sign is lost, whatever is typed" (signs: List<Kana>, keys: List<u8>) {
  word = Word.parse(glyphs(signs.first_items(8))) catch _ { return }
  typed = keys.first_items(30).map(key => "{Char("aiueokstnhymc'?x"[key % 16])}").join("")
  pieces = divide(word, typed)
  expect pieces.map(piece => piece.letters).join("") == typed
  expect pieces.filter_map(piece => piece.mark?.sign) == word.signs
}

test "in every built-in word, a fault is found exactly when the answer is wrong" (seed: u8) {
  for word in built_in.words.filter(_ => Sim.below(20) == seed % 20) {
    right = any_spellings(word).join("")
    at = Sim.below(right.size)
    letter = Char(u8('a' + Sim.below(26)))
    (head, tail) = (right[..at], right[at + 1..])
    for typed in [right, "{head}{tail}", "{head}{letter}{tail}", "{head}{letter}{right[at..]}"] {
      is_clean = divide(word, typed).all(piece => piece.mark?.reading == :right)
      expect is_clean == is_right(word.sounds(), typed)
    }
  }
}

test "an m for ん shows a fault exactly when it makes the answer wrong, whatever sound follows" {
  (start, typed) = each(("ん", "m"), ("んん", "mm"), ("んん", "mn"))
  for entry in reference.entries {
    (text, attempt) = ("{start}{entry.glyphs}", "{typed}{entry.spellings[0]}")
    answers = reference.answers_for(reference.sounds_of(text) else panic("it's not a word"))
    is_clean = divide(Word.parse(text), attempt).all(piece => piece.mark?.reading == :right)
    expect is_clean == answers.has(attempt)
  }
}

test "however it's cut, a combined or doubled sound is all right only in a listed spelling" {
  set_time_limit(120s)
  parts: List<Text> =
    "a u o ya yu yo y k s sh shi t ch c n h f m r w g j z d b p".words().map(p => "{p}")
  syllables = reference.entries
    .filter(entry => entry.glyphs.char_count() == 1)
    .flat_map(entry => entry.spellings)
  for entry in reference.entries.filter(entry => entry.glyphs.char_count() > 1) {
    word = Word.parse(entry.glyphs)
    var cuts: List<List<Text>> = [[]]
    for _ in word.signs {
      choices = if word.signs.size == 2 { parts + syllables } else { parts }
      cuts = cuts.flat_map(start => choices.map(letters => start + [letters]))
    }

    credited = cuts.filter(typed => mark_signs(word, typed).all(mark => mark.reading is :right))
    expect Set.of(credited.map(typed => typed.join(""))) == Set.of(entry.spellings)
  }
}

// This doesn't use the costs. It misreads one sound in every way, and knows which that was.
// blame.tests has the combined and doubled sounds.
test "one misread sound counts against that sign alone" {
  set_time_limit(120s)
  for word in built_in.words {
    sounds = word.sounds()
    usual = sounds.map(sound => sound.spellings[0])
    for at, sound in sounds {
      if sound.signs.size > 1 { continue }
      for misreading in Kana.all.filter_map(other => other.spellings.first()) {
        typed = "{usual[..at].join("")}{misreading}{usual[at + 1..].join("")}"
        if is_right(sounds, typed) { continue }

        // "ona" for おんな is also what skipping a neighbor would give, and that's likelier.
        skipped = [at - 1, at + 1].first_where(neighbor => {
          0 <= neighbor < usual.size
            and typed == (usual[..neighbor] + usual[neighbor + 1..]).join("")
        })

        expect blamed(divide(word, typed)) == sounds[skipped else at].signs
      }
    }
  }
}

test "one wrong or missing letter counts against one sign at most, with two exceptions" {
  set_time_limit(120s)
  var against_more = Set<Text>()
  for word in built_in.words.filter(word => word.signs.any(sign => sign.is_small() or sign is :n)) {
    right = word.usual_spelling()
    for at in 0..right.size {
      for slip in ["", "a", "i", "d", "h", "k", "n", "s", "t", "x", "y"] {
        typed = "{right[..at]}{slip}{right[at + 1..]}"
        if blamed(divide(word, typed)).size > 1 { _ = against_more.add(typed) }
      }
    }
  }

  // These are just what missing both small signs gives.
  expect against_more == Set.of(["hapiyou", "ropiyaku"].map(typed => "{typed}"))
}
