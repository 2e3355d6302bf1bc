// The events of a feed. Each is a JSON object that adds, edits or deletes one post.
import json

pub data NewPost { id: Text, parent: Text?, author: Text, text: Text }

pub type Event = post(NewPost) | edited(id: Text, text: Text) | deleted(id: Text)

// An id is a string or a number, and 7 and 7.0 are the same id as "7". A number is kept as text,
// since some sites' ids don't fit in an Int or a float.
fn read_id(node: json.Node) -> Text {
  if node.as_float() is not none { without_zero_fraction(node.json()) } else { node.text(min: 1) }
}

fn without_zero_fraction(take number: Text) -> Text {
  (whole, some(after_point)) = number.cut('.') else return number
  after_zeros = after_point[after_point.skip(0, "0")..]
  if after_zeros.get(0) is some('1'..='9') { number } else { whole + after_zeros }
}

pub fn parse(line: [u8]) -> Event {
  fields = json.parse(line)
  id = read_id(fields.at("id"))
  match fields.at("type").opt_text() else "post" {
    "post" => {
      parent = fields.at("parent")
      :post(NewPost {
        id,
        parent: if parent.has_value() { read_id(parent) } else { none },
        author: fields.at("author").opt_text() else "anonymous",
        text: fields.at("text").text(),
      })
    }
    "edit" => :edited(id, fields.at("text").text())
    "delete" => :deleted(id)
    else => fail fields.at("type").error("must be post, edit or delete")
  }
}
