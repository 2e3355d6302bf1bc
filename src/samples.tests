// Conversations for the other tests, written in a shorthand.
import ./branches { Branch }
import ./event { Event, NewPost }
import ./reader { Reader }
import ./thread { Thread }

// "a" opens a conversation, "b>a" is a reply to it, "~b" edits that and "-b" deletes it.
pub fn events(script: Str) -> List<Event> { script.words().map(word => event_for(word)) }

fn event_for(word: Str) -> Event {
  if word.strip_prefix("-") is some(id) { return :deleted(id) }
  if word.strip_prefix("~") is some(id) { return :edited(id, "New text of {id}") }
  (id, parent) = word.cut('>')
  :post(NewPost { id, parent, author: "@{id}", text: "Text of {id}" })
}

// The same, but post r5 has the text "Tr5.", and so on.
pub fn terse_events(script: Str) -> List<Event> {
  events(script).map(event => {
    if event is :post(new) { Event.post(NewPost { ..new, text: "T{new.id}." }) } else { event }
  })
}

pub fn reply_saying(id: Str, parent: Str, text: Str) -> Event {
  :post(NewPost { id, parent, author: "@{id}", text })
}

// Fifty lone replies, a branch of four posts and a branch of two.
pub const big_event =
  "0 " + List.filled_by(50, at => "r{at + 1}>0").join(" ") + " a1>0 a2>a1 a3>a1 a4>a1 b1>0 b2>b1"

// The lines "step 1", "step 2" and so on, between these two.
pub fn steps(first: Size, last: Size) -> List<Text> {
  List.filled_by(last - first + 1, offset => "step {first + offset}")
}

pub fn add_to(edit thread: Thread, script: Str, now: Duration = 0s) {
  for event in events(script) { thread.receive(event, now) }
}

pub fn thread_of(script: Str) -> Thread {
  var thread = Thread.new()
  add_to(edit thread, script)
  thread
}

pub fn index_of(thread: Thread, id: Str) -> Size { thread.find(id) else panic("no post {id}") }

// Shows these posts in turn, late enough that none is still waiting for a missing parent.
pub fn show(edit thread: Thread, ids: Str) {
  for id in ids.words() { thread.show(index_of(thread, id), 1m) }
}

// Returns a thread in which the posts in `shown` have been shown.
pub fn read_so_far(script: Str, shown: Str) -> Thread {
  var thread = thread_of(script)
  show(edit thread, shown)
  thread
}

// Returns a reader who has come back another day to this one's place, and finds these events in the
// file. It has no page until it's given a size.
pub fn come_back(reader: Reader, file: [Event]) -> Reader {
  var resumed = Reader.resumed(reader.place()) else panic("its own place was refused")
  resumed.receive(file)
  resumed
}

// Returns the id of a branch's head, or "lone".
pub fn name_of(thread: Thread, branch: Branch) -> Text {
  match branch {
    :lone_replies => "lone"
    :headed_by(head) => thread.posts[head].id
  }
}

// There are few ids, so that generated events often name the same post.
pub type Id = Int where 0 <= it <= 11
pub type Change = opening(Id) | reply(Id, Id) | edited(Id) | deleted(Id)

pub fn Change.script(self) -> Text {
  match self {
    :opening(id) => "p{id}"
    :reply(id, parent) => "p{id}>p{parent}"
    :edited(id) => "~p{id}"
    :deleted(id) => "-p{id}"
  }
}
