// Measures how alike two wordings are.
import diff
import unicode
import ./words

// It's never 100, which would read as an exact match.
pub type Percent = Int where 0 <= it <= 99

// A wording that's less alike than this isn't worth offering.
const min_percent = 50

// The words of each wording, as numbers, so that a search of them all is quick.
pub type Index { word_ids: Map<Text, Size> = Map(), wordings: Map<Text, List<Size>> = Map() }

pub fn Index.new() -> Index { Index {} }

pub spec fn Index.has(self, wording: Str) -> Bool { @wordings.has(wording) }

pub fn Index.add(edit self, wording: Str) {
  claim every other: Text { @has(other) == (other == wording or (old self).has(other)) }

  if @wordings.has(wording) { return }
  var ids = List<Size>()
  for word in words.split(wording) {
    next_id = @word_ids.size
    ids.push(@word_ids.get_or_insert(unicode.lower(word), next_id))
  }

  @wordings[wording] = ids
}

// A wording that others are compared with.
pub type Query { pub readonly index: read Index, words: [Size], distinct_words: Set<Size> }

pub fn Index.query(self, wording: Str) -> Query {
  proved require @has(wording)

  ids = @words_of(wording)
  Query { index: self, words: ids, distinct_words: Set.of(ids) }
}

fn Index.words_of(self, wording: Str) -> [Size] {
  proved require @has(wording)

  @wordings.get(wording) else panic("a wording is added before it's compared")
}

// Returns the share of both wordings' words that they have in the same order, whatever their case,
// or none if that's too small.
pub fn Query.likeness(self, wording: Str) -> Percent? {
  proved require @index.has(wording)

  other = @index.words_of(wording)
  total = @words.size + other.size
  if total == 0 { return none }

  // Most wordings share too few words in any order, which is much quicker to see.
  most = min(@words.size, other.count(word => @distinct_words.has(word)))
  if 200 * most / total < min_percent { return none }

  shared = diff.items(@words, other).count(change => change is :same(..))
  percent = 200 * shared / total
  if percent < min_percent { none } else { min(percent, 99) }
}
