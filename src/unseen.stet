// The words of the messages that a side has been sent and hasn't confirmed.
//
// There may be thousands. Each change to a pair copies them, and a line that crossed them is judged
// against them all. They're mostly the same few heartbeats, so each word is stored only once.
import ./chart { Chart, Position, Side, are_in_range }

pub type Unseen {
  vocabulary: List<Text> = [],
  indexes: List<u32> = [],  // where each message's word is in `vocabulary`
}
  claim every index in @indexes { index < @vocabulary.size }

pub fn Unseen.new() -> Unseen { Unseen {} }

pub spec fn Unseen.words(self) -> [Text] { @indexes.map(index => @vocabulary.get(index) else "") }

pub fn Unseen.size(self) -> Size { @indexes.size }

pub fn Unseen.push(edit self, word: Str) {
  claim @words() == (old self).words() + [word]

  index = @vocabulary.find_where(known => known == word) else @vocabulary.size
  if index == @vocabulary.size { @vocabulary.push(word) }
  @indexes.push(u32(index))
}

pub fn Unseen.remove_first(edit self, count: Size) {
  require count <= @size()

  claim @words() == (old self).words()[count..]

  @indexes.remove_range(0, count)
  if @vocabulary.size <= 2 * @size() { return }

  // Most of the vocabulary is no longer used.
  var rest = Unseen()
  for done, index in @indexes {
    invariant rest.words() == @words()[..done]

    rest.push(@vocabulary[index])
  }

  self = rest
}

// Returns the position after `side` says the first `count` words, or none if one is illegal.
pub fn Unseen.replay(self, chart: Chart, from: Position, side: Side, count: Size) -> Position? {
  require count <= @size()

  claim result == after(chart, from, side, @words()[..count])
  claim if result is some(to) and are_in_range(chart.counters, from.values) {
    are_in_range(chart.counters, to.values)
  }

  // A word that has left the position as it was will do so again, until another one changes it.
  var position = from, is_idle = List.filled(@vocabulary.size, false)
  for done, index in @indexes[..count] {
    invariant after(chart, from, side, @words()[..done]) == position
    invariant every i, word in @vocabulary {
      if is_idle[i] { chart.step(position, side, word) == position }
    }

    if is_idle[index] { continue }
    proof after_splits(chart, from, side, @words()[..count], done + 1)
    next = try chart.step(position, side, @vocabulary[index])
    if next == position { is_idle[index] = true } else { is_idle.fill(false) }
    position = next
  }

  position
}

// Returns the position after `side` says each of `words`, or none if one of them is illegal.
pub spec fn after(chart: Chart, from: Position, side: Side, words: [Text]) -> Position? {
  last = words.last() else return from
  chart.step(try after(chart, from, side, words[..words.size - 1]), side, last)
}

pub proof fn after_splits(chart: Chart, from: Position, side: Side, words: [Text], count: Int) {
  require 0 <= count <= words.size
  claim after(chart, from, side, words) == match after(chart, from, side, words[..count]) {
    some(middle) => after(chart, middle, side, words[count..])
    none => none
  }

  if count < words.size {
    after_splits(chart, from, side, words[..words.size - 1], count)
  }
}
