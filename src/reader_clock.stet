// How long a page stays, and what happens when its time is up.
part of reader

// Lets time pass. However much that is, it moves on by one page at most.
pub fn Reader.tick(edit self, elapsed: Duration) {
  claim if old @is_paused
      or (old @position is not none and old @time_on_page + elapsed < (old self).page_time()) {
    @position == old @position and @thread.history == old @thread.history
  }

  // Otherwise it goes on, but not to pages that an edit has added to a post that was finished.
  claim if not @is_paused
      and (old @position is none or old @time_on_page + elapsed >= (old self).page_time()) {
    if old @has_finished_post {
      goes_on_a_post(old self, self)
    } else {
      goes_on_a_page(old self, self)
    }
  }

  // A page is charged just the time that has passed, and none of a pause.
  claim if @position == old @position {
    @time_on_page == if @is_paused { old @time_on_page } else { old @time_on_page + elapsed }
  }

  // The wait for a missing parent runs on, even in a pause.
  claim @now == old @now + elapsed

  @now += elapsed
  if @is_paused { return }
  @time_on_page += elapsed
  if @position is not none and @time_on_page < @page_time() { return }
  if @has_finished_post { return @next_post() }
  before = @position
  @forward()
  @has_finished_post = @position == before
}

fn Reader.page_time(self) -> Duration { pace.reading_time(@page_length, @speed) }

fn Reader.start_clock(edit self) {
  @time_on_page = 0s
  @has_finished_post = false
  if (@page, @position) is (some(page), some(position)) {
    @page_length = @card(position.entry, page.columns).length(position.row, page.rows)
  }
}

// What some events that have just been received do to the page's time.
type Retiming =
  | keep
  // The post has returned to the file, and only its notice has been timed so far.
  | restart
  // An edit has given the page more to read than it has ever had.
  | lengthen(to: Size)

// What the page was like before those events, as far as its time depends on that.
data PageBefore { was_absent: Bool, length_if_edited: Size? }

fn Reader.page_before(self, events: [Event]) -> PageBefore {
  PageBefore {
    was_absent: @status_of_post() == :absent,
    length_if_edited: @length_if_edited(events),
  }
}

fn Reader.retiming(self, before: PageBefore, events: [Event]) -> Retiming {
  if before.was_absent and @status_of_post() == :shown { return :restart }
  (some(was), some(length)) = (before.length_if_edited, @length_if_edited(events)) else return :keep
  if length > max(was, @page_length) { :lengthen(length) } else { :keep }
}

fn Reader.status_of_post(self) -> Status? { @post_at(try @position).status() }

// Measures the page as it stands, if it's an unfinished first page that these events edit.
fn Reader.length_if_edited(self, events: [Event]) -> Size? {
  (some(page), some(position)) = (@page, @position) else return none
  if position.row > 0 or @has_finished_post or @time_on_page >= @page_time() { return none }

  post = @post_at(position)
  is_quote_edited = Context.of(@thread, post).unread_parent() is some(parent)
    and is_edited_by(@thread.posts[parent], events)
  if not is_quote_edited and not is_edited_by(post, events) { return none }
  @card(position.entry, page.columns).length(position.row, page.rows)
}

fn is_edited_by(post: Post, events: [Event]) -> Bool {
  not post.is_deleted and events.any(event => event is :edited(id, _) and id == post.id)
}

pub fn Reader.toggle_pause(edit self) { @is_paused = not @is_paused }

// Does nothing at either end of the range of speeds.
pub fn Reader.change_speed(edit self, steps: i8) {
  if Speed.of(@speed + Int(steps) * pace.speed_step) is some(speed) { @speed = speed }
}
