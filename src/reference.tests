// How hiragana is spelled, written out as a textbook's chart. Other tests take their right answers
// from here, so it uses none of the program's code.

// The usual spelling comes first.
const chart_text = """
  あ:a い:i う:u え:e お:o か:ka き:ki く:ku け:ke こ:ko さ:sa し:shi/si す:su せ:se そ:so
  た:ta ち:chi/ti つ:tsu/tu て:te と:to な:na に:ni ぬ:nu ね:ne の:no
  は:ha ひ:hi ふ:fu/hu へ:he ほ:ho ま:ma み:mi む:mu め:me も:mo や:ya ゆ:yu よ:yo
  ら:ra り:ri る:ru れ:re ろ:ro わ:wa を:wo/o ん:n/nn/n'
  が:ga ぎ:gi ぐ:gu げ:ge ご:go ざ:za じ:ji/zi ず:zu ぜ:ze ぞ:zo
  だ:da ぢ:ji/di/zi づ:zu/du で:de ど:do
  ば:ba び:bi ぶ:bu べ:be ぼ:bo ぱ:pa ぴ:pi ぷ:pu ぺ:pe ぽ:po
  きゃ:kya きゅ:kyu きょ:kyo しゃ:sha/sya しゅ:shu/syu しょ:sho/syo
  ちゃ:cha/tya ちゅ:chu/tyu ちょ:cho/tyo にゃ:nya にゅ:nyu にょ:nyo
  ひゃ:hya ひゅ:hyu ひょ:hyo みゃ:mya みゅ:myu みょ:myo りゃ:rya りゅ:ryu りょ:ryo
  ぎゃ:gya ぎゅ:gyu ぎょ:gyo じゃ:ja/jya/zya じゅ:ju/jyu/zyu じょ:jo/jyo/zyo
  ぢゃ:ja/jya/dya/zya ぢゅ:ju/jyu/dyu/zyu ぢょ:jo/jyo/dyo/zyo
  びゃ:bya びゅ:byu びょ:byo ぴゃ:pya ぴゅ:pyu ぴょ:pyo
  """

pub const greetings: [Str] = [
  "こんにちは", "こんばんは", "では", "それでは", "じつは", "または", "あるいは",
]

pub data Entry { glyphs: Text, spellings: List<Text> }

// Every sound that there is, including the doubled ones.
pub const entries = read_chart()
const by_glyphs = Map.of(entries, entry => (entry.glyphs.char_list(), entry))

fn read_chart() -> List<Entry> {
  var found = List<Entry>()
  for cell in chart_text.words() {
    (glyphs, some(listed)) = cell.cut(':') else panic("a cell has no colon")
    spellings = listed.split('/').map(spelling => "{spelling}")
    found.push(Entry { glyphs, spellings })
    if "あいうえおをん".contains(glyphs) { continue }

    var doubled = List<Text>()
    for spelling in spellings {
      if spelling.starts_with("ch") { doubled.push("t{spelling}") }
      doubled.push("{spelling[..1]}{spelling}")
    }

    found.push(Entry { glyphs: "っ{glyphs}", spellings: doubled })
  }

  found
}

// Takes the longest entry that fits, again and again. Returns none if the text can't be read aloud.
pub fn sounds_of(text: Str) -> List<Entry>? {
  glyphs = text.char_list()
  var sounds = List<Entry>(), at = 0
  while at < glyphs.size {
    rest = glyphs[at..]
    size = try [3, 2, 1].first_where(n => n <= rest.size and by_glyphs.has(rest[..n]))
    var sound = by_glyphs[rest[..size]]
    if rest is ['ん', next, ..] and "ばびぶべぼぱぴぷぺぽまみむめも".contains("{next}") {
      sound.spellings.push("m")
    }

    if rest is ['は'] and greetings.has(text) { sound.spellings.insert(0, "wa") }
    sounds.push(sound)
    at += size
  }

  sounds
}

// Every right answer.
pub fn answers_for(sounds: [Entry]) -> List<Text> {
  var answers: List<Text> = [""]
  for sound in sounds {
    answers = answers.flat_map(start => sound.spellings.map(spelling => start + spelling))
  }

  answers
}
