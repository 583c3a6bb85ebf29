// The helpers that the tests of every part share, and then a plain model of storing files.

type TeamName = red | green | blue | gray | pink
type Slot = Int where 0 <= it <= 3

const now = Moment.epoch()
const label = Label { name: "export.csv", sha256: "" }

fn contents(texts: [Str]) -> List<Content> { texts.map(text => Content.of(copy text.bytes)) }

fn Files.add(edit self, id: Str, team: Str, texts: [Str]) {
  @begin_upload(id, team, now)
  @append(id, contents(texts), now)
  _ = @finish_upload(id, label, now)
}

// A restart does this.
pub fn forget_places(edit files: Files) {
  files.retention.placed_teams.clear()
  files.retention.places.clear()
  files.retention.alarms.clear()
}

// Earlier builds saved files with stamps that tie, or are out of order.
fn Files.add_stamped(edit self, id: Str, team: Str, uploaded_at: Moment) {
  file = File { team, size: 0, label, uploaded_at }
  @finished.insert(id, file)
  @retention.put_place(id, file)
}

// The model is written from the spec alone. It keeps each file's texts, and counts nothing.
type Word = a | bb | bc | dddd | eeeeeeee

type Step =
  | begin(TeamName, List<Word>)
  | append(Slot, Word)
  | finish(Slot)
  | abandon(Slot)
  | delete(List<Slot>)
  | sweep(Slot)
  | crash
  | reclaim(Slot)
  | offer(TeamName?, Slot)

// An upload that has `offered` words is a copy, and has the first few of them so far.
data ModelFile {
  id: Text,
  team: Text,
  words: List<Word>,
  is_finished: Bool = false,
  offered: List<Word>? = none,
}

fn digest_of(words: [Word]) -> Text { words.map(word => word.name).join("") }

// Returns the file that the team's offer of these words matches.
fn match_of(files: Files, model: [ModelFile], team: Str, words: [Word]) -> Text? {
  held = model.filter(file => file.is_finished and file.team == team and file.words == words)
  found = files.find_content(team, digest_of(words))?.0
  expect if found is some(id) { held.any(file => file.id == id) } else { held.is_empty() }
  found
}

// Copies one more word, and ends the offer if that was its last or it has no match any more.
fn continue_offer(edit files: Files, edit model: List<ModelFile>, at: Int, offered: [Word]) {
  source = match_of(files, model, model[at].team, offered)
    else return files.abandon_upload(model.remove(at).id, now)

  edit file = model[at]
  file.words = copy offered.first_items(file.words.size + 1)
  file.is_finished = file.words == offered
  expect files.copy_part(file.id, source, 1, now)
    == if file.is_finished { :complete } else { :partial }
  if file.is_finished {
    _ = files.finish_upload(file.id, Label { ..label, sha256: digest_of(offered) }, now)
  }
}

fn size_of(words: [Word]) -> Int { words.sum(word => Int(word.name.size)) }

fn words_in(model: [ModelFile]) -> List<Word> {
  Word.all.filter(word => model.any(file => file.words.has(word)))
}

// Every word has the same checksum.
fn colliding(words: [Word]) -> List<Content> { words.map(word => chunks.colliding(word.name)) }

fn take_step(edit files: Files, edit model: List<ModelFile>, new_id: Str, step: Step) {
  match step {
    :begin(team, words) => {
      files.begin_upload(new_id, team.name, now)
      files.append(new_id, colliding(words), now)
      model.push(ModelFile { id: new_id, team: team.name, words })
      if words.size % 3 != 0 { take_step(edit files, edit model, "", :finish(0)) }
    }
    :append(slot, word) => if open_upload(model, slot) is some(at) {
      if copy model[at].offered is some(offered) {
        return continue_offer(edit files, edit model, at, offered)
      }

      files.append(model[at].id, colliding([word]), now)
      model[at].words.push(word)
    }
    :finish(slot) => if open_upload(model, slot) is some(at) {
      while copy model[at].offered is some(offered) {
        count = model.size
        continue_offer(edit files, edit model, at, offered)
        if model.size < count or model[at].is_finished { return }
      }

      sha256 = digest_of(model[at].words)
      _ = files.finish_upload(model[at].id, Label { ..label, sha256 }, now)
      model[at].is_finished = true
    }
    :abandon(slot) => if open_upload(model, slot) is some(at) {
      files.abandon_upload(model.remove(at).id, now)
    }
    :delete(slots) => {
      finished = model.filter(file => file.is_finished)
      ids = Set.of(slots.filter_map(slot => finished.get(slot)?.id))
      predicted = files.predict_deletion(ids)
      size_before = size_of(words_in(model))
      for id in ids { files.delete(id, now) }
      model.retain(file => not ids.has(file.id))
      expect predicted == size_before - size_of(words_in(model))
    }
    :sweep(slot) => if files.trash.all().keys().get(slot) is some(id) { files.sweep(id, 2) }
    :crash => {
      files.running.clear()
      model.retain(file => file.is_finished)
    }
    :reclaim(slot) => if files.cut_off_uploads().get(slot) is some(id) {
      files.abandon_upload(id, now)
    }
    :offer(other_team, slot) => if copy model.get(slot) is some(wanted) {
      team = other_team?.name else wanted.team
      if match_of(files, model, team, wanted.words) is none { return }
      files.begin_upload(new_id, team, now)
      model.push(ModelFile { id: new_id, team, words: [], offered: wanted.words })
      continue_offer(edit files, edit model, model.size - 1, wanted.words)
    }
  }
}

fn open_upload(model: [ModelFile], slot: Slot) -> Int? {
  id = try model.filter(file => not file.is_finished).get(slot)?.id
  try model.find_where(file => file.id == id)
}

fn expect_agreement(files: Files, model: [ModelFile]) {
  usage = files.usage(TeamName.all.map(team => copy team.name))
  expect usage.stored_bytes == size_of(words_in(model))
  for team, share in usage.shares {
    own = words_in(model.filter(file => file.team == team))
    others = words_in(model.filter(file => file.team != team))
    expect share.shared_bytes == size_of(own.filter(word => others.has(word)))
    expect share.exclusive_bytes == size_of(own.filter(word => not others.has(word)))

    held = model.filter(file => file.team == team)
    charged = held.filter(file => file.is_finished or file.offered is none)
    expect files.holdings_of(team)
      == Holdings { files: held.size, bytes: charged.sum(file => size_of(file.words)) }
  }

  for file in model {
    expect (files.get(file.id) is not none) == file.is_finished
    expect files.read_part(file.id, 0, 1000) == file.words.map(word => word.name).join("").bytes
  }
}

test "files agree with a plain model, though every checksum collides" (steps: List<Step>) {
  var files = Files(), model = List<ModelFile>()
  for number, step in steps {
    take_step(edit files, edit model, "{number}", step)
    expect_agreement(files, model)
  }

  for id in files.cut_off_uploads() { files.abandon_upload(id, now) }
  for id in files.trash.all().keys() { files.sweep(id, 1000) }
  expect files.held_bytes() == size_of(words_in(model))
  expect_agreement(files, model)
}
