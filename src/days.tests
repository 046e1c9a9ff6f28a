// Plays the drill over many days, beside a plain model of the schedule, the review and the word
// after a mix-up. The model uses none of their code.
import json
import ./drill { Drill }
import ./fixtures { words_of }
import ./kana { Kana }
import ./progress { Progress }
import ./word { Word }

const lists: [Str] = ["ねこ いぬ うみ こいぬ みみ こ", "ねこ そら ここ", "うみ"]
const gaps = [0, 1, 2, 4, 8, 16, 32, 32]

// The signs of those lists that look like another.
const lookalikes =
  Map<Kana, Kana>.of_pairs([(:ne, :nu), (:nu, :ne), (:i, :ko), (:ko, :i), (:u, :ra), (:ra, :u)])

// At any stage but a word, each kind of answer is just Enter.
type Step =
  | right
  | miss(at: u8)
  | mix_up(places: u8)  // Each bit stands for a sign of the word.
  | extra_letter
  | skip_ahead
  | restart(list: u8)
  | wait(Wait)
  | review

type Steps = List<Step> where it.size <= 60

table Wait       | days: Int {
  night          | 1
  weekend        | 2
  month          | 35
  clock_back     | -1
  clock_far_back | -59
}

type Model {
  words: List<Word>,
  today: Int = 1000,
  gap: Map<Kana, Int> = Map(),
  due: Map<Kana, Int> = Map(),
  last: Word? = none,
  is_in_review: Bool = false,
  // The signs of the last word that she took for their lookalikes, from the left.
  mixed_up: List<Kana> = [],
  answered: Set<Kana> = Set(),
  had_gap_0: Set<Kana> = Set(),
  // The signs whose gaps have grown since the date last changed.
  grown: Set<Kana> = Set(),
}

fn Model.due_day(self, sign: Kana) -> Int {
  if @due[sign] - @today > 60 { @today } else { @due[sign] }
}

fn Model.is_due(self, sign: Kana) -> Bool { @gap[sign] == 0 or @due_day(sign) <= @today }

fn Model.set_gap(edit self, sign: Kana, gap: Int) {
  if gap > (@gap.get(sign) else gap) { expect @grown.add(sign) }
  @gap[sign] = gap
  @due[sign] = @today + gap
}

fn Model.readable(self) -> List<Word> {
  @words.filter(word => word.signs.all(sign => @gap.has(sign)))
}

fn signs_of(words: [Word]) -> List<Kana> {
  Kana.all.filter(sign => words.any(word => word.signs.has(sign)))
}

fn Model.due_in(self, words: [Word]) -> List<Kana> { signs_of(words).filter(sign => @is_due(sign)) }

fn Model.answer(edit self, word: Word, misread: [Kana]) {
  @last = word
  for sign in signs_of([word]) {
    if @is_due(sign) {
      _ = @answered.add(sign)
      if @gap[sign] == 0 or misread.has(sign) { _ = @had_gap_0.add(sign) }
      next = gaps[(gaps.find(@gap[sign]) else panic("not a gap")) + 1]
      @set_gap(sign, if misread.has(sign) { 0 } else { next })
    } else if misread.has(sign) {
      @set_gap(sign, 1)
    }
  }
}

fn Model.review_words(self) -> List<Word> {
  others = @readable().filter(word => word != @last)
  var urgent = @due_in(others)
  if urgent.any(sign => @gap[sign] > 0) { urgent.retain(sign => @gap[sign] > 0) }
  earliest = urgent.map(sign => @due_day(sign)).min()
  urgent.retain(sign => @due_day(sign) == earliest)
  kept = others.filter(word => urgent.any(sign => word.signs.has(sign)))
  most = kept.map(word => @due_in([word]).size).max()
  kept.filter(word => @due_in([word]).size == most)
}

fn Model.follow_up_words(self) -> List<Word> {
  if @is_in_review { return [] }
  others = @readable().filter(word => word != @last)
  shown = @mixed_up.first_where(sign => signs_of(others).has(lookalikes[sign])) else return []
  kept = others.filter(word => word.signs.has(lookalikes[shown]))
  if signs_of(kept).has(shown) { kept.filter(word => word.signs.has(shown)) } else { kept }
}

// Checks the stage that the drill has just chosen.
fn Model.check(edit self, drill: Drill) {
  left = @due_in(@readable())
  follow_ups = @follow_up_words()
  (@is_in_review, @mixed_up) = (not left.is_empty(), [])
  if not left.is_empty() {
    expect drill.stage is :reading(_) and drill.left_to_review == left.size
    :reading(word) = drill.stage else return
    if not @review_words().is_empty() {
      expect @review_words().has(word)
    } else {
      came_due_overnight = left.size == 1 and @gap[left[0]] > 0
      expect (word == @last) == (came_due_overnight or @readable().size == 1)
    }
  } else if @answered.is_empty() {
    expect drill.stage is :reading(_) | :meeting(_) and drill.left_to_review == 0
    expect follow_ups.is_empty() or (drill.stage is :reading(word) and follow_ups.has(word))
  } else {
    :reviewed(card) = drill.stage else panic("there's no card")
    expect card.answered == @answered.size and card.forgotten.size == @had_gap_0.size
    expect Set.of(card.forgotten) == @had_gap_0
    days = signs_of(@readable()).map(sign => @due_day(sign)).sorted()
    expect card.next.day == days[0] and card.next.signs == days.count(day => day == days[0])
    (@answered, @had_gap_0) = (Set(), Set())
  }
}

fn start(edit model: Model, list: Int, progress: Progress, seed: Int) -> Drill {
  words = words_of(lists[list % lists.size])
  model = Model { ..model, words, last: none, mixed_up: [], answered: Set(), had_gap_0: Set() }
  saved = json.decode_saved<Progress>(json.encode(progress))
  drill = Drill.new(words, saved, model.today, seed)
  model.check(drill)
  drill
}

fn press_enter(edit drill: Drill, edit model: Model, step: Step) {
  :reading(word) = copy drill.stage else {
    if drill.stage is :meeting(lesson) { model.set_gap(lesson.sign, 1) }
    drill.move_on(model.today)
    return model.check(drill)
  }

  var typed = word.signs.map(sign => "{sign.spellings[0]}"), misread = List<Kana>()
  if step is :extra_letter { typed.push("q") }
  if step is :miss(at) {
    typed[at % typed.size] = "?"
    misread.push(word.signs[at % typed.size])
  }

  if step is :mix_up(places) {
    for at, sign in word.signs {
      other = lookalikes.get(sign) else continue
      if (places >> at) % 2 == 0 { continue }
      typed[at] = other.spellings[0]
      misread.push(sign)
    }

    model.mixed_up = misread
  }

  model.answer(word, misread)
  if drill.submit(typed.join(""), model.today) { model.check(drill) }
}

// Rule 9: from a word that was chosen today, reading well takes no more words than due signs.
fn finish_review(edit drill: Drill, edit model: Model) {
  press_enter(edit drill, edit model, :right)
  due = model.due_in(model.readable())
  has_just_missed = model.last is some(word) and word.signs.any(sign => model.gap[sign] == 0)
  var words = 0
  while drill.left_to_review > 0 {
    press_enter(edit drill, edit model, :right)
    words += 1
    expect words <= due.size + if has_just_missed { 1 } else { 0 }
  }

  expect due.all(sign => model.due[sign] > model.today)
}

test "the drill agrees with a plain model, whatever she does and whenever" (
  steps: Steps,
  seed: u8,
) {
  var model = Model { words: [] }
  var drill = start(edit model, 0, Progress.new(), seed)
  opening: List<Step> = [:right, :right, :right, :right, :right, :skip_ahead, :right, :wait(:night)]
  for step in opening + steps {
    match step {
      :right | :miss(_) | :mix_up(_) | :extra_letter => press_enter(edit drill, edit model, step)
      :review => finish_review(edit drill, edit model)
      :skip_ahead => {
        drill.skip_ahead()
        if drill.stage is :meeting(_) { model.mixed_up = [] }
      }
      :restart(list) => drill = start(edit model, list, drill.progress, seed)
      :wait(wait) => (model.today, model.grown) = (model.today + wait.days, Set())
    }

    slots = drill.progress.schedule.slots
    expect slots.size == model.gap.size
    expect slots.all((sign, slot) => slot.gap == model.gap[sign] and slot.due == model.due[sign])
  }
}
