// Splits a feed into lines and finds the events in them, as its bytes arrive. It makes no
// difference how the bytes were split into writes.
import ./event { Event }

const byte_order_mark = "\u{feff}"

pub data BadLines { count: Size, last_number: Size, last_reason: Text }

pub type Lines {
  unfinished: Line = Line {},
  finished: Size = 0,
  pub readonly bad: BadLines? = none,
}

pub fn Lines.new() -> Lines { Lines {} }

// Passes `found` each event that these bytes complete, with its JSON.
pub fn Lines.add<E>(edit self, bytes: [u8], found: fn(take Event, [u8]) fails E) {
  var rest = bytes
  while rest.cut('\n') is (end_of_line, some(after)) {
    @unfinished.add(end_of_line, found)
    @finish_line()
    rest = after
  }

  @unfinished.add(rest, found)
}

fn Lines.finish_line(edit self) {
  @finished += 1
  reason = replace(edit @unfinished, Line {}).finish() else return
  @bad = BadLines { count: (@bad?.count else 0) + 1, last_number: @finished, last_reason: reason }
}

type Inside = structure | string | escape

type Line {
  // What has come since the last event.
  rest: List<u8> = [],
  open_brackets: Int = 0,
  inside: Inside = :structure,
  has_event: Bool = false,
  // Why the rest isn't an event. Nothing after that is read.
  fault: Text? = none,
}

fn Line.add<E>(edit self, bytes: [u8], found: fn(take Event, [u8]) fails E) {
  // Usually they're just one whole event, and searching for its end would only cost time.
  if @fault is none and @rest.is_empty() and bytes.starts_with("\{") {
    whole: Event? = event.parse(bytes) catch _ { none }
    if take whole is some(only) {
      @has_event = true
      return found(only, bytes.trim())
    }
  }

  var unread = bytes
  while @fault is none {
    end = @find_end(unread) else return @rest.extend(unread)
    @rest.extend(unread[..end])
    unread = unread[end..]
    found(@parse_rest() else return, @without_padding())
    @rest.clear()
    @has_event = true
  }
}

// Returns what's wrong with the rest of the line, if there's any.
fn Line.finish(take self) -> Text? {
  if @fault is none and not @without_padding().is_empty() { _ = @parse_rest() }
  @fault
}

// Returns how many of these bytes it takes to close the outermost bracket. Whether that ends valid
// JSON is left to the parser.
fn Line.find_end(edit self, bytes: [u8]) -> Size? {
  for at, byte in bytes {
    match (@inside, byte) {
      (:structure, '"') | (:escape, _) => @inside = :string
      (:string, '\\') => @inside = :escape
      (:string, '"') => @inside = :structure
      (:structure, '{' | '[') => @open_brackets += 1
      (:structure, '}' | ']') => {
        @open_brackets -= 1
        if @open_brackets <= 0 { return at + 1 }
      }
      else => {}
    }
  }

  none
}

fn Line.without_padding(self) -> [u8] {
  if @has_event { @rest.trim() } else { (@rest.strip_prefix(byte_order_mark) else @rest).trim() }
}

// Returns none, and records the fault, if the rest isn't an event.
fn Line.parse_rest(edit self) -> Event? {
  // The parser would pass over this, but it isn't white space.
  if @has_event and @without_padding().starts_with(byte_order_mark) {
    @fault = "has a byte-order mark after an event"
    return none
  }

  event.parse(@without_padding()) catch e {
    @fault = "{e}"
    return none
  }
}
