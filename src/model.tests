// What each audience should get from a generated round, worked out slowly from README.md's rules.
// It shares no code with the program, and has to stay that way.
import ./audience { Audience }
import ./rounds { Post, Round, is_meant_for }

const gap = "[withheld]"

pub fn is_name(word: Str) -> Bool {
  word.lower_ascii() is "ana" | "anita" | "ruiz" | "ben" | "okafor"
}

fn keys(post: Post) -> List<Text> { post.words().map(word => word.lower_ascii()) }

fn holds(post: Post, passage: [Text]) -> Bool {
  " {keys(post).join(" ")} ".contains(" {passage.join(" ")} ")
}

// Returns whether this post answers or quotes one that holds the passage, however indirectly.
fn comes_after(round: Round, post: Post, passage: [Text]) -> Bool {
  var targets = post.lines.filter_map(line => if line is :quote(target) { target } else { none })
  if post.answers is some(parent) { targets.push(parent) }
  targets.any(at => holds(round.posts[at], passage) or comes_after(round, round.posts[at], passage))
}

// Fewer than six words only count if they're all of a post that this reader may not have.
fn is_passage(round: Round, reader: Audience, run: [Text]) -> Bool {
  run.size == 6
    or round.posts.any(post => not is_meant_for(reader, post.audience) and keys(post) == run)
}

fn is_confidential(round: Round, reader: Audience, run: [Text]) -> Bool {
  is_passage(round, reader, run) and round.posts.any(post => {
    not is_meant_for(reader, post.audience)
      and holds(post, run)
      and not comes_after(round, post, run)
  })
}

// Returns a flag for each of the post's words, which is set if it's in a passage that the
// reader may not have.
pub fn pasted_words(round: Round, reader: Audience, post: Post) -> List<Bool> {
  text = keys(post)
  var is_pasted = List.filled(text.size, false)
  for start in 0..text.size {
    for end in start + 3..=min(start + 6, text.size) {
      if not is_confidential(round, reader, text[start..end]) { continue }
      for at in start..end { is_pasted[at] = true }
    }
  }

  is_pasted
}

// Returns a report's words, without its layout, and with one marker for each run of them.
pub fn outline(report: Str) -> Text {
  var kept = List<Text>()
  for word in rounds.split(report) {
    if word != ">" and (word != gap or kept.last() != gap) { kept.push(word) }
  }

  kept.join(" ")
}

type Reading { round: read Round, reader: Audience, shown: List<Int> }

// Returns the outline of this reader's report, without the editors' list of what was withheld.
pub fn report(round: Round, reader: Audience) -> Text {
  shown = round.order().filter(at => is_meant_for(reader, round.posts[at].audience))
  reading = Reading { round, reader, shown }
  var text = "Report for the {reader.name} "
  for at in shown {
    post = round.posts[at]
    text.add("{reading.attribution(at)}, for {post.audience.name} ")
    if post.answers is some(parent) { text.add("answering {reading.tag(parent)} ") }
    var quoted = List<Int>()
    text.add(reading.body(post, edit quoted))
  }

  outline(if shown.is_empty() { "{text} There is nothing to show." } else { text })
}

fn Reading.tag(self, at: Int) -> Text {
  place = @shown.find(at) else return gap
  if @reader == :editors { @round.posts[at].id } else { "#{place + 1}" }
}

fn Reading.attribution(self, at: Int) -> Text {
  post = @round.posts[at]
  kind = post.kind.name[..1].upper_ascii() + post.kind.name[1..]
  if @reader != :editors { return "{kind} {@tag(at)} by {post.writer.label}" }
  "{kind} {@tag(at)} by {post.writer.full_name} ({post.writer.label})"
}

fn Reading.body(self, post: Post, edit quoted: List<Int>) -> Text {
  is_pasted = pasted_words(@round, @reader, post)
  var text = "", done = 0
  for line in post.lines {
    match line {
      :text(words) => for word in words {
        is_cut = is_pasted[done] or (is_name(word) and @reader != :editors)
        text.add(if is_cut { "{gap} " } else { "{word} " })
        done += 1
      }
      :quote(at) if not @shown.has(at) => text.add("[quote withheld] ")
      :quote(at) if quoted.has(at) => text.add("[{@attribution(at)}, as quoted above] ")
      :quote(at) => {
        quoted.push(at)
        text.add("{@attribution(at)}: {@body(@round.posts[at], edit quoted)}")
      }
    }
  }

  text
}

fn describe(post: Post) -> Text {
  "{post.kind.name} {post.id}, which is for {post.audience.name}"
}

// Returns the notices of the entries and references that are withheld from this reader.
pub fn withheld_entries(round: Round, reader: Audience) -> List<Text> {
  var notices = List<Text>(), writing: Post? = none
  for at, line in round.text().lines() {
    (key, some(id)) = line.cut_text(": ") else continue
    post = round.posts.first_where(each_post => each_post.id == id) else continue
    if key is "review" | "comment" | "reply" { writing = post }
    current = writing else panic("a reference is inside an entry")
    if is_meant_for(reader, post.audience) { continue }
    if post == current {
      notices.push("line {at + 1}: all of {describe(post)}")
    } else if is_meant_for(reader, current.audience) {
      what = if key == "quote" { "{current.id}'s quote of" } else { "that {current.id} answers" }
      notices.push("line {at + 1}: {what} {describe(post)}")
    }
  }

  notices
}

// Returns each word that's cut for this reader, as "id reason word". A name inside a paste is there
// for both reasons.
pub fn withheld_words(round: Round, reader: Audience) -> List<Text> {
  var cut = List<Text>()
  for post in round.posts {
    if not is_meant_for(reader, post.audience) { continue }
    is_pasted = pasted_words(round, reader, post)
    warning = if reader == :authors and post.writer.role == :author { "warned " } else { "" }
    for at, word in post.words() {
      if is_pasted[at] { cut.push("{post.id} pasted {word}") }
      if is_name(word) { cut.push("{post.id} {warning}name {word}") }
    }
  }

  cut
}
