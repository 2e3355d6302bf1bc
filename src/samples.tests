// Conversations for the other tests, written in a shorthand.
import ./branches { Branch }
import ./event { Event, NewPost }
import ./thread { Thread }

// "a" opens a conversation, "b>a" is a reply to it, "~b" edits that and "-b" deletes it.
pub fn events(script: Str) -> List<Event> { script.words().map(word => event_for(word)) }

fn event_for(word: Str) -> Event {
  if word.strip_prefix("-") is some(id) { return :deleted(id) }
  if word.strip_prefix("~") is some(id) { return :edited(id, "New text of {id}") }
  (id, parent) = word.cut('>')
  :post(NewPost { id, parent, author: "@{id}", text: "Text of {id}" })
}

pub fn add_to(edit thread: Thread, script: Str, now: Duration = 0s) {
  for event in events(script) { thread.receive(event, now) }
}

pub fn thread_of(script: Str) -> Thread {
  var thread = Thread.new()
  add_to(edit thread, script)
  thread
}

pub fn index_of(thread: Thread, id: Str) -> Size { thread.find(id) else panic("no post {id}") }

// Returns the id of a branch's head, or "lone".
pub fn name_of(thread: Thread, branch: Branch) -> Text {
  match branch {
    :lone_replies => "lone"
    :headed_by(head) => thread.posts[head].id
  }
}

// There are few ids, so that generated events often name the same post.
pub type Id = Int where 0 <= it <= 11
pub type Change = opening(Id) | reply(Id, Id) | edited(Id) | deleted(Id)

pub fn Change.script(self) -> Text {
  match self {
    :opening(id) => "p{id}"
    :reply(id, parent) => "p{id}>p{parent}"
    :edited(id) => "~p{id}"
    :deleted(id) => "-p{id}"
  }
}
