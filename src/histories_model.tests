// Takes messages through many releases, beside models that are written from README.md and NOTES.md.
import json
import ./catalog { Catalog, Document }
import ./release { Release }
import ./review { Review }
import ./samples { resumed, review_of }
import ./saved

type Id = a | b | c

table Wording | text: Str      | word_count: Int | has_name: Bool {
  short       | "Hello"        | 1               | false
  long        | "Hello there"  | 2               | false
  named       | `Hello {name}` | 1               | true
}

type Step =
  | reword(Id, Wording?)  // The new source changes, and none removes the message.
  | move(from: Id, to: Id)  // The new source gives one id's wording to another.
  | release(is_exported: Bool)  // The new source becomes the old one.
  | translate_elsewhere(Id, has_name: Bool)  // The existing file gets a text that's new.
  | revert_elsewhere(Id, choice: u8)  // It gets one of the texts that the message has had.
  | clear_elsewhere(Id)
  | approve(Id, has_name: Bool)
  | keep(Id)
  | defer(Id)
  | undo

// What the model knows of one id. It keeps the texts apart from their wordings, and in no order.
data Record {
  current: Text? = none,
  made_for: Wording? = none,  // that of the current text
  texts: Set<Text> = Set(),
  pairs: Set<(Text, Wording?)> = Set(),  // each text, with each wording that it was made for
  hers: Set<(Text, Wording?)> = Set(),   // those that she has approved herself
  is_deferred: Bool = false,
}

fn Record.is_approved_for(self, wording: Wording) -> Bool {
  @made_for == wording and @current?.contains(`{name}`) == wording.has_name
}

// The files, the session that's open on them, and the model.
type World {
  old_sources: Map<Id, Wording>,
  new_sources: Map<Id, Wording>,
  existing: Catalog = Catalog(),
  review: Review,
  records: Map<Id, Record>,
  past: List<Map<Id, Record>> = [],  // for undo
}

fn catalog_of(sources: Map<Id, Wording>) -> Catalog {
  var texts = Catalog()
  for id, wording in sources { texts[id.name] = wording.text }
  texts
}

fn World.new() -> World {
  sources = Map.of(Id.all, id => (id, Wording.short))
  World {
    old_sources: sources,
    new_sources: sources,
    review: Review.new(catalog_of(sources), catalog_of(sources), Catalog()),
    records: Map.of(Id.all, id => (id, Record {})),
  }
}

// Saves the session, and starts another on the files as they are now.
fn World.restart(edit self) {
  file = saved.decode(@review.to_saved().encode())
  @review = Release.new(
    Document { texts: catalog_of(@old_sources) },
    Document { texts: catalog_of(@new_sources) },
    Document { texts: @existing },
    file,
  ).review
  @past.clear()
  for id in Id.all {
    edit record = @records[id]
    (before, now) = (@old_sources.get(id), @new_sources.get(id))
    text = @existing.get(id.name) else continue
    if text != "" and not record.texts.has(text) {
      record.texts.add(text)
      record.pairs.add((text, before))
      if now is none or record.made_for != now or before == now {
        record.current = text
        record.made_for = before
      }
    } else if record.current is some(current) and not record.hers.has((current, record.made_for)) {
      if record.pairs.has((text, record.made_for)) { record.current = text }
    }
  }

  for id in Id.all {
    if @records[id].texts.is_empty() and @renamed_from(id) is some(old_id) {
      @records[id] = Record { ..@records[old_id], is_deferred: @records[id].is_deferred }
    }

    now = @new_sources.get(id)
    edit record = @records[id]
    record.is_deferred =
      record.is_deferred and now is some(wording) and not record.is_approved_for(wording)
  }
}

fn World.renamed_from(self, id: Id) -> Id? {
  wording = try @new_sources.get(id)
  came = Id.all.filter(other => @new_sources.get(other) == wording and not @old_sources.has(other))
  went = Id.all.filter(other => @old_sources.get(other) == wording and not @new_sources.has(other))
  if came == [id] and went.size == 1 { went[0] } else { none }
}

fn World.position(self, id: Id) -> Size? {
  @review.messages.find_where(message => message.id == id.name)
}

fn World.decide(edit self, id: Id, take record: Record) {
  if record == @records[id] { return }
  @past.push(@records)
  @records[id] = record
}

fn World.approve(edit self, id: Id, text: Str) {
  position = @position(id) else return
  wording = @new_sources[id]
  if text.contains(`{name}`) != wording.has_name {
    expect @review.approve(position, text) fails :mismatch(_)
    return
  }

  @review.approve(position, text)
  var record = Record { ..@records[id], current: text, made_for: wording, is_deferred: false }
  record.texts.add(text)
  record.pairs.add((text, wording))
  record.hers.add((text, wording))
  @decide(id, record)
}

// `number` makes each text that's written differ from all the others.
fn World.take_step(edit self, step: Step, number: Size) {
  texts: [Text; 2] = ["{number}", "{number} \{name}"]
  match step {
    :reword(id, some(wording)) => @new_sources[id] = wording
    :reword(id, none) => _ = @new_sources.swap_remove(id)
    :move(from, to) => @new_sources[to] = @new_sources.swap_remove(from) else return
    :release(is_exported) => {
      @old_sources = @new_sources
      if is_exported { @existing = @review.approved_catalog() }
    }
    :translate_elsewhere(id, has_name) => @existing[id.name] = texts[Int(has_name)]
    :revert_elsewhere(id, choice) => {
      known = @records[id].texts.keys()
      if not known.is_empty() { @existing[id.name] = known[choice % known.size] }
    }
    :clear_elsewhere(id) => @existing[id.name] = ""
    :approve(id, has_name) => return @approve(id, texts[Int(has_name)])
    :keep(id) => return @approve(id, copy @records[id].current else return)
    :defer(id) => {
      @review.defer(@position(id) else return)
      is_deferred = not @records[id].is_approved_for(@new_sources[id])
      return @decide(id, Record { ..@records[id], is_deferred })
    }
    :undo => {
      expect (@review.undo() is none) == @past.is_empty()
      @records = @past.pop() else return
      return
    }
  }

  @restart()
}

fn World.expect_agreement(self) {
  file = @review.to_saved()
  var words_waiting = 0, approved = Catalog()
  for id, record in @records {
    entry = file.messages.get(id.name)
    translations = entry?.translations else []
    expect Set.of(translations.map(translation => translation.text)) == record.texts
    expect translations.last()?.text == record.current
    expect translations.last()?.source == record.made_for?.text

    wording = @new_sources.get(id) else {
      expect entry?.status == if record.texts.is_empty() { none } else { :removed }
      continue
    }

    if record.is_approved_for(wording) and record.current is some(text) {
      expect entry?.status == :approved
      approved[id.name] = text
    } else {
      expect entry?.status == if record.is_deferred { :deferred } else { :waiting }
      words_waiting += wording.word_count
    }
  }

  expect file.words_waiting == words_waiting and @review.approved_catalog() == approved
}

test "as all three files change, each translation keeps its wording and none is lost" (
  steps: List<Step>,
) {
  var world = World.new()
  for number, step in steps {
    world.take_step(step, number)
    world.expect_agreement()
  }
}

// Generated steps seldom do so much to one message.
test "the same holds for any four steps of one message" {
  choices: List<Step> = [
    :reword(:a, :short),
    :reword(:a, :named),
    :reword(:a, none),
    :release(false),
    :release(true),
    :translate_elsewhere(:a, each(false, true)),
    :approve(:a, true),
    :keep(:a),
    :defer(:a),
  ]
  var world = World.new()
  world.take_step(:translate_elsewhere(:a, false), 0)
  try_every_step(world, choices, 4)
}

test "and for any four steps of a message that moves between two ids" {
  choices: List<Step> = [
    :move(:a, :b),
    :move(:b, :a),
    :reword(:a, :long),
    :release(each(false, true)),
    :translate_elsewhere(:a, false),
    :translate_elsewhere(:b, false),
    :approve(:b, false),
    :defer(:a),
  ]
  var world = World.new()
  for step in [Step.reword(:b, none), :release(false), :translate_elsewhere(:a, false)] {
    world.take_step(step, 0)
  }

  try_every_step(world, choices, 4)
}

test "and for any five steps while the existing file changes and changes back" {
  choices: List<Step> = [
    :translate_elsewhere(:a, each(false, true)),
    :revert_elsewhere(:a, 0),
    :revert_elsewhere(:a, 1),
    :approve(:a, false),
    :keep(:a),
    each(Step.undo, :reword(:a, :long), :reword(:a, none)),
    :release(false),
  ]
  var world = World.new()
  world.take_step(:translate_elsewhere(:a, false), 0)
  try_every_step(world, choices, 5)
}

fn try_every_step(world: World, choices: [Step], steps_left: Size) {
  if steps_left == 0 { return }
  for step in choices {
    var next = copy world
    next.take_step(step, steps_left)
    next.expect_agreement()
    try_every_step(next, choices, steps_left - 1)
  }
}

// A second, smaller model has one message, whose existing translation is never updated.

fn Wording.catalog(self) -> Text { json.object().text("a", @text).finish() }

type SimpleStep = release(Wording) | approve(has_name: Bool) | defer

// The application's file is never updated here, though its old source moves on with each release.
test "over many releases, a message is approved only for the wording that she last saw" (
  steps: List<SimpleStep>,
) {
  var wording = Wording.short, seen = Wording.short, texts: List<Text> = ["Salut"]
  var review = review_of(`{"a": "Hello"}`, `{"a": "Hello"}`, `{"a": "Salut"}`)
  for number, step in steps {
    match step {
      :release(next) => {
        review = resumed(review, wording.catalog(), next.catalog(), `{"a": "Salut"}`)
        wording = next
      }
      :approve(has_name) => {
        text = if has_name { "{number} \{name}" } else { "{number}" }
        if has_name == wording.has_name {
          review.approve(0, text)
          texts.push(text)
          seen = wording
        } else {
          expect review.approve(0, text) fails :mismatch(_)
        }
      }
      :defer => review.defer(0)
    }

    file = review.to_saved()
    expect (file.messages["a"].status is :approved) == (seen == wording)
    expect file.words_waiting == if seen == wording { 0 } else { wording.word_count }
    expect file.messages["a"].translations.map(translation => translation.text) == texts
  }
}
