// Generated rounds, for the tests of the reports. A Plan is what a test draws, a Round is what its
// people wrote, word by word, and `Round.text` is the bundle that the program is given.
import ./audience { Audience }
import ./syntax { Kind, Role, Verb }

// The roles are mixed, so that a label's number isn't a position in the list.
pub table Writer | role: Role | full_name: Str | label: Str {
  edith          | :editor    | "Edith Moreau" | "Editor 1"
  ana            | :reviewer  | "Ana Ruiz"     | "Reviewer 1"
  kim            | :author    | "Kim Park"     | "Author 1"
  ben            | :reviewer  | "Ben Okafor"   | "Reviewer 2"
  omar           | :editor    | "Omar Haddad"  | "Editor 2"
}

pub const ana_alias = "Anita"

pub table is_meant_for(reader: Audience, audience: Audience) -> Bool {
  :editors   | _          => true
  :reviewers | :reviewers => true
  _          | :authors   => true
  _          | _          => false
}

pub type Pick = Int where 0 <= it <= 7
pub type WordCount = Int where 0 <= it <= 9

// How many words a paste leaves off each end of the text that it copies.
pub data Trim { front: Pick = 0, back: Pick = 0 }

// A Pick stands for one of the earlier entries.
pub type Move = answer(Pick) | quote(Pick) | paste(Pick, Trim?) | mention(Writer) | use_alias

// Each entry begins with `own_size` words that nobody else would write.
pub data Turn {
  kind: Kind,
  writer: Writer,
  audience: Audience,
  own_size: WordCount = 6,
  moves: [Move?; 4] = [none, none, none, none],
}

pub type Turns = List<Turn> where it.size <= 8

pub data Plan {
  turns: Turns,
  is_reversed: Bool = false,  // whether the bundle lists the latest entry first
  wrap: Pick = 7,             // a line holds up to this many words, and one more
}

pub type RulingSize = Int where 1 <= it <= 12

// A ruling on up to `size` words of one of the entries, after the first `front` of them.
pub data Order {
  post: Pick,
  verb: Verb,
  front: Pick,
  size: RulingSize,
  is_on_subject: Bool = false,
}

pub data Rule { verb: Verb, words: List<Text> }

pub fn Rule.text(self) -> Text { "{@verb.name}: {@words.join(" ")}" }

// A subject for one of the entries. It's up to `size` words of the text that it `copies`, after the
// first `front` of them, or else words that nobody else would write.
pub data Topic { post: Pick, copies: Pick?, front: Pick = 0, size: RulingSize }

pub type Line = text(List<Text>) | quote(Int)

// An entry. It's referred to by its place in the order of writing.
pub data Post {
  id: Text,
  kind: Kind,
  writer: Writer,
  audience: Audience,
  answers: Int?,
  subject: List<Text> = [],
  lines: List<Line>,
  rules: List<Rule> = [],
  // its subject and text in the reviewers' report, if that's copied
  blinded: List<List<Text>> = [],
}

pub data Round { posts: List<Post>, is_reversed: Bool }

// Numbers are spelled as letters, so that each is part of a word.
pub fn own_words(turn: Int, size: Size) -> List<Text> {
  List.filled_by(size, at => "x{Char(u8('a' + turn))}{Char(u8('a' + at))}x")
}

pub fn Round.new(plan: Plan) -> Round {
  var posts = List<Post>()
  for turn in plan.turns { posts.push(write_post(turn, posts, plan.wrap + 1)) }
  Round { posts, is_reversed: plan.is_reversed }
}

pub fn Round.with_subjects(take self, topics: [Topic]) -> Round {
  if @posts.is_empty() { return self }
  for topic in topics {
    at = topic.post % @posts.size
    source = match topic.copies {
      some(pick) => copied(@posts[pick % @posts.size].words(), Trim { front: topic.front })
      none => own_words(@posts.size + at, topic.size)
    }

    @posts[at].subject = source.first_items(topic.size)
  }

  self
}

// Adds a ruling for each order, unless it would stop the export.
pub fn Round.with_rulings(take self, orders: [Order]) -> Round {
  if @posts.is_empty() { return self }
  for order in orders {
    count = @posts.size
    edit post = @posts[order.post % count]
    text = if order.is_on_subject and not post.subject.is_empty() {
      post.subject
    } else {
      post.words()
    }

    if text.is_empty() or (order.verb == :public and post.audience == :authors) { continue }
    ruled = text[order.front % text.size..].first_items(order.size).map(word => word.lower_ascii())
    is_name = (ruled.has("ana") and ruled.has("ruiz")) or (ruled.has("ben") and ruled.has("okafor"))
    if order.verb != :keep or not is_name {
      post.rules.push(Rule { verb: order.verb, words: ruled })
    }
  }

  self
}

fn write_post(turn: Turn, earlier: [Post], line_size: Size) -> Post {
  at = earlier.size
  var lines = List<Line>()
  var answers: Int? = if turn.kind == :reply and at > 0 { at - 1 } else { none }
  add_words(edit lines, own_words(at, turn.own_size), line_size)
  for slot in turn.moves {
    match slot else continue {
      :answer(pick) => if at > 0 { answers = pick % at }
      :quote(pick) => if at > 0 { lines.push(:quote(pick % at)) }
      :paste(pick, trim) => if at > 0 {
        add_words(edit lines, copied(earlier[pick % at].words(), trim else Trim {}), line_size)
      }
      :mention(person) => add_words(edit lines, split(person.full_name), line_size)
      :use_alias => add_words(edit lines, [ana_alias], line_size)
    }
  }

  // The first entry has nothing to reply to.
  kind = if turn.kind == :reply and answers is none { Kind.comment } else { turn.kind }
  Post { id: "ruiz{at}", kind, writer: turn.writer, audience: turn.audience, answers, lines }
}

fn copied(source: [Text], trim: Trim) -> List<Text> {
  if trim.front + trim.back >= source.size { return [] }
  source[trim.front..source.size - trim.back].map(word => word.upper_ascii())
}

fn add_words(edit lines: List<Line>, added: [Text], line_size: Size) {
  for chunk in added.chunks(line_size) { lines.push(:text(copy chunk)) }
}

// Returns the words of a generated text, or of a report on one, without the commas between them.
pub fn split(text: Str) -> List<Text> { text.replace(",", " ").words().map(word => Text(word)) }

pub fn Post.words(self) -> List<Text> {
  @lines.flat_map(line => if line is :text(line_words) { line_words } else { [] })
}

// Returns the posts' numbers in the order that the bundle lists them.
pub fn Round.order(self) -> List<Int> {
  List.filled_by(@posts.size, at => if @is_reversed { @posts.size - 1 - at } else { at })
}

pub fn Round.text(self) -> Text {
  var text = ""
  for person in Writer.all {
    text.add("{person.role.name}: {person.full_name}\n")
    if person == :ana { text.add("alias: {ana_alias}\n") }
  }

  for at in @order() {
    post = @posts[at]
    text.add("{post.kind.name}: {post.id}\nfrom: {post.writer.full_name}\n")
    text.add("audience: {post.audience.name}\n")
    if post.answers is some(parent) { text.add("answers: {@posts[parent].id}\n") }
    if not post.subject.is_empty() { text.add("subject: {post.subject.join(" ")}\n") }
    for rule in post.rules { text.add("{rule.text()}\n") }
    for line in post.lines {
      match line {
        :text(line_words) => text.add("| {line_words.join(if at % 2 == 0 { " " } else { ", " })}\n")
        :quote(target) => text.add("quote: {@posts[target].id}\n")
      }
    }
  }

  text
}
