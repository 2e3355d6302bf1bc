// Tells one conversation from another, by a hash of the file's first event.
import codec
import json
import sha256
import ./event { Event }

// The file doesn't begin as it did, so its ids may mean other posts.
pub data OtherConversation {}

// Returns the identity of a file that begins with `first`, whose JSON is `source`. Fails if that
// isn't the conversation that's `known`.
pub fn confirm(known: Str?, first: Event, source: [u8]) -> Text {
  identity = identity_of(first)

  // A place that an older version saved has a hash of the event's JSON.
  if known is some(expected) and expected != identity and expected != hash(source) {
    fail OtherConversation {}
  }

  identity
}

// Saved places hold this, so it mustn't change.
fn identity_of(first: Event) -> Text {
  fields: List<Text?> = match first {
    :post(new) => ["post", new.id, new.parent, new.author, new.text]
    :edited(id, text) => ["edit", id, text]
    :deleted(id) => ["delete", id]
  }

  hash(json.encode(fields))
}

fn hash(bytes: [u8]) -> Text { codec.hex(sha256.sha256(bytes)) }
