// What each audience should get from a generated round, worked out slowly from README.md's rules.
// It shares no code with the program, and has to stay that way.
import ./audience { Audience }
import ./rounds { Post, Round, Rule, is_meant_for }

const gap = "[withheld]"

pub fn is_name(word: Str) -> Bool {
  word.lower_ascii() is "ana" | "anita" | "ruiz" | "ben" | "okafor"
}

// A post's subject and its text are each read by themselves.
fn texts(post: Post) -> List<List<Text>> { [post.subject, post.words()] }

fn text_of(post: Post, is_subject: Bool) -> List<Text> {
  if is_subject { post.subject } else { post.words() }
}

// For pastes, they also count as its own in the form that the reviewers see.
fn forms(post: Post) -> List<List<Text>> { texts(post) + post.blinded }

fn keys(text: [Text]) -> List<Text> { text.map(word => word.lower_ascii()) }

fn holds(post: Post, passage: [Text]) -> Bool {
  forms(post).any(text => " {keys(text).join(" ")} ".contains(" {passage.join(" ")} "))
}

fn targets(post: Post) -> List<Int> {
  var found = post.lines.filter_map(line => if line is :quote(target) { target } else { none })
  if post.answers is some(parent) { found.push(parent) }
  found
}

// Returns whether this post answers or quotes one that holds the passage, however indirectly.
fn comes_after(round: Round, post: Post, passage: [Text]) -> Bool {
  targets(post)
    .any(at => holds(round.posts[at], passage) or comes_after(round, round.posts[at], passage))
}

// A post counts as one for the authors if the run is all within the words of a public ruling. That
// frees no word which is withheld by a ruling of one or two.
fn audience_of(post: Post, run: [Text]) -> Audience {
  if texts(post).any(text => is_public(post, text, run)) { :authors } else { post.audience }
}

fn is_public(post: Post, text: [Text], run: [Text]) -> Bool {
  var is_held = List.filled(text.size, false)
  for rule in post.rules {
    if rule.verb == :withhold and rule.words.size < 3 { mark(edit is_held, text, rule.words) }
  }

  starts(text, run).any(start => {
    end = start + run.size
    not is_held[start..end].has(true)
      and post.rules.any(rule => rule.verb == :public and is_in_place(text, rule, start, end))
  })
}

fn starts(text: [Text], run: [Text]) -> List<Int> {
  lower = keys(text)
  List.filled_by(text.size, at => at).filter(at => lower[at..].first_items(run.size) == run)
}

fn is_in_place(text: [Text], rule: Rule, start: Int, end: Int) -> Bool {
  starts(text, rule.words).any(place => place <= start and end <= place + rule.words.size)
}

fn mark(edit flags: [Bool], text: [Text], run: [Text]) {
  for start in starts(text, run) {
    for at in start..start + run.size { flags[at] = true }
  }
}

// Returns a flag for each word of a text in `post`, which is set if this ruling in `ruled` cuts it.
fn cut_by(rule: Rule, ruled: Post, post: Post, text: [Text]) -> List<Bool> {
  var is_cut = List.filled(text.size, false)
  if rule.verb != :withhold { return is_cut }
  if post.id == ruled.id or 3 <= rule.words.size <= 5 { mark(edit is_cut, text, rule.words) }
  for end in 6..=rule.words.size { mark(edit is_cut, text, rule.words[end - 6..end]) }
  is_cut
}

// Returns where each unbroken run of flags begins and ends.
fn runs(flags: [Bool]) -> List<(Int, Int)> {
  var found = List<(Int, Int)>(), start = 0
  for at in 0..=flags.size {
    if flags.get(at) == true { continue }
    if at > start { found.push((start, at)) }
    start = at + 1
  }

  found
}

// Returns a flag for each of the text's words, which is set if it's cut as a name.
fn named_words(post: Post, text: [Text]) -> List<Bool> {
  var is_named = text.map(word => is_name(word))
  for (start, end) in runs(is_named) {
    if post.rules.any(rule => rule.verb == :keep and is_in_place(text, rule, start, end)) {
      for at in start..end { is_named[at] = false }
    }
  }

  // A first and a last name aren't both kept with two words or fewer between them.
  kept =
    List.filled_by(text.size, at => if is_named[at] { Text("") } else { text[at].lower_ascii() })
  for (start, end) in runs(text.map(word => is_name(word))) {
    for at in start..end {
      near = kept[max(at - 3, 0)..min(at + 4, text.size)]
      if near.any(other => are_one_name(kept[at], other) or are_one_name(other, kept[at])) {
        is_named[start..end].fill(true)
      }
    }
  }

  is_named
}

fn are_one_name(first: Str, last: Str) -> Bool { "{first} {last}" is "ana ruiz" | "ben okafor" }

// Returns a flag for each of the text's words, which is set if only the editors may have it.
fn blind_words(round: Round, post: Post, text: [Text]) -> List<Bool> {
  var is_cut = named_words(post, text)
  for ruled in round.posts {
    for rule in ruled.rules {
      for at, flag in cut_by(rule, ruled, post, text) { is_cut[at] = is_cut[at] or flag }
    }
  }

  is_cut
}

// Fewer than six words only count if they're all of a subject or a text that this reader may not
// have.
fn is_passage(round: Round, reader: Audience, run: [Text]) -> Bool {
  run.size == 6
    or round.posts.any(
      post => forms(post).any(text => keys(text) == run)
        and not is_meant_for(reader, audience_of(post, run))
    )
}

fn is_confidential(round: Round, reader: Audience, run: [Text]) -> Bool {
  is_passage(round, reader, run) and round.posts.any(post => {
    holds(post, run)
      and not is_meant_for(reader, audience_of(post, run))
      and not comes_after(round, post, run)
  })
}

// Returns whether the run may have begun, out of the reader's sight, in this post or in one that it
// comes after.
fn began_in_secret(round: Round, reader: Audience, post: Post, run: [Text]) -> Bool {
  if comes_after(round, post, run) {
    return targets(post).any(at => began_in_secret(round, reader, round.posts[at], run))
  }

  holds(post, run) and not is_meant_for(reader, audience_of(post, run))
}

// Returns whether the reader may not have this subject from further up the post's thread.
fn is_secret_above(round: Round, reader: Audience, post: Post, subject: [Text]) -> Bool {
  above = round.posts[post.answers else return false]
  is_secret_above(round, reader, above, subject)
    or (keys(above.subject) == subject
      and not is_meant_for(reader, audience_of(above, subject))
      and began_in_secret(round, reader, above, subject))
}

// Returns a flag for each of the text's words, which is set if it's in a passage or a short subject
// that the reader may not have.
fn pasted_words(round: Round, reader: Audience, post: Post, is_subject: Bool) -> List<Bool> {
  text = keys(text_of(post, is_subject))
  is_typed_again = is_subject and text.size < 6 and is_secret_above(round, reader, post, text)
  var is_pasted = List.filled(text.size, is_typed_again)
  for start in 0..text.size {
    for end in start + 3..=min(start + 6, text.size) {
      if not is_confidential(round, reader, text[start..end]) { continue }
      for at in start..end { is_pasted[at] = true }
    }
  }

  is_pasted
}

// Returns a report's words, without its layout, and with one marker for each run of them.
pub fn outline(report: Str) -> Text {
  var kept = List<Text>()
  for word in rounds.split(report) {
    if word != ">" and (word != gap or kept.last() != gap) { kept.push(word) }
  }

  kept.join(" ")
}

type Reading { round: read Round, reader: Audience, shown: List<Int> }

// Returns the outline of this reader's report, without the editors' list of what was withheld.
pub fn report(round: Round, reader: Audience) -> Text {
  shown = round.order().filter(at => is_meant_for(reader, round.posts[at].audience))
  reading = Reading { round, reader, shown }
  var text = "Report for the {reader.name} "
  for at in shown {
    post = round.posts[at]
    text.add("{reading.attribution(at)}, for {post.audience.name} ")
    if post.answers is some(parent) { text.add("answering {reading.tag(parent)} ") }
    if reading.subject(post) is some(subject) { text.add("Subject: {subject} ") }
    var quoted = List<Int>()
    text.add(reading.body(post, edit quoted))
  }

  outline(if shown.is_empty() { "{text} There is nothing to show." } else { text })
}

fn Reading.tag(self, at: Int) -> Text {
  place = @shown.find(at) else return gap
  if @reader == :editors { @round.posts[at].id } else { "#{place + 1}" }
}

fn Reading.attribution(self, at: Int) -> Text {
  post = @round.posts[at]
  kind = post.kind.name[..1].upper_ascii() + post.kind.name[1..]
  if @reader != :editors { return "{kind} {@tag(at)} by {post.writer.label}" }
  "{kind} {@tag(at)} by {post.writer.full_name} ({post.writer.label})"
}

// Returns the words of the post's subject or text, with a gap for each one that's cut.
fn Reading.left_of(self, post: Post, is_subject: Bool) -> List<Text> {
  text = text_of(post, is_subject)
  is_pasted = pasted_words(@round, @reader, post, is_subject)
  is_blind = blind_words(@round, post, text)
  List.filled_by(text.size, at => {
    if is_pasted[at] or (is_blind[at] and @reader != :editors) { Text(gap) } else { text[at] }
  })
}

fn Reading.subject(self, post: Post) -> Text? {
  if post.subject.is_empty() {
    taken = try @subject(@round.posts[try post.answers])
    return if taken.lower_ascii().starts_with("re:") { taken } else { "Re: {taken}" }
  }

  if is_meant_for(@reader, post.audience) {
    @left_of(post, is_subject: true).join(" ")
  } else {
    gap
  }
}

fn Reading.body(self, post: Post, edit quoted: List<Int>) -> Text {
  left = @left_of(post, is_subject: false)
  var text = "", done = 0
  for line in post.lines {
    match line {
      :text(words) => for _ in words {
        text.add("{left[done]} ")
        done += 1
      }
      :quote(at) if not @shown.has(at) => text.add("[quote withheld] ")
      :quote(at) if quoted.has(at) => text.add("[{@attribution(at)}, as quoted above] ")
      :quote(at) => {
        quoted.push(at)
        text.add("{@attribution(at)}: {@body(@round.posts[at], edit quoted)}")
      }
    }
  }

  text
}

fn describe(post: Post) -> Text {
  "{post.kind.name} {post.id}, which is for {post.audience.name}"
}

// Returns the notices of the entries and references that are withheld from this reader.
pub fn withheld_entries(round: Round, reader: Audience) -> List<Text> {
  var notices = List<Text>(), writing: Post? = none
  for at, line in round.text().lines() {
    (key, some(id)) = line.cut_text(": ") else continue
    post = round.posts.first_where(each_post => each_post.id == id) else continue
    if key is "review" | "comment" | "reply" { writing = post }
    current = writing else panic("a reference is inside an entry")
    if is_meant_for(reader, post.audience) { continue }
    if post == current {
      notices.push("line {at + 1}: all of {describe(post)}")
    } else if is_meant_for(reader, current.audience) {
      what = if key == "quote" { "{current.id}'s quote of" } else { "that {current.id} answers" }
      notices.push("line {at + 1}: {what} {describe(post)}")
    }
  }

  notices
}

// Returns each word that's cut for this reader, as "id reason word". A name inside a paste is there
// for both reasons. What a ruling cuts is there a run at a time, with the ruling as its reason.
pub fn withheld_words(round: Round, reader: Audience) -> List<Text> {
  round.posts
    .filter(post => is_meant_for(reader, post.audience))
    .flat_map(
      post => [true, false].flat_map(is_subject => withheld_from(round, reader, post, is_subject))
    )
}

fn withheld_from(round: Round, reader: Audience, post: Post, is_subject: Bool) -> List<Text> {
  var cut = List<Text>()
  text = text_of(post, is_subject)
  is_pasted = pasted_words(round, reader, post, is_subject)
  is_named = named_words(post, text)
  warning = if reader == :authors and post.writer.role == :author { "warned " } else { "" }
  for at, word in text {
    if is_pasted[at] { cut.push("{post.id} pasted {word}") }
    if is_named[at] { cut.push("{post.id} {warning}name {word}") }
  }

  for ruled in round.posts {
    for rule in ruled.rules {
      for (start, end) in runs(cut_by(rule, ruled, post, text)) {
        cut.push("{post.id} ({rule.text()}) {text[start..end].join(" ")}")
      }
    }
  }

  cut
}
