import ./branches { Branches }
import ./samples { index_of, thread_of }

// Returns the ids of the posts that would be skipped, in alphabetical order.
fn skipped_in(script: Str, favorite: Str? = none) -> Text {
  thread = thread_of(script)
  by_post = Branches.of(thread).by_post
  posts_to_skip(thread.posts, by_post, favorite.map(id => by_post[index_of(thread, id)]))
    .map(at => thread.posts[at].id)
    .sorted()
    .join(" ")
}

// Replies to as many missing posts, so that each is in a branch of its own.
fn scattered(count: Size) -> Text { List.filled_by(count, at => "p{at}>lost{at}").join(" ") }

test "a branch keeps its three latest waiting posts" {
  expect skipped_in("") == "" and skipped_in("r a>r b>a c>a") == ""
  expect skipped_in("r a>r b>a c>a d>a e>a w>r x>r y>r z>r") == "a b w"
  expect skipped_in("r a>r b>a c>a d>a e>a -e") == "a"
}

test "the latest posts are those that arrived last, and not those that were mentioned last" {
  expect skipped_in("r ~e b>a c>a d>a e>a a>r") == "b c"
}

test "twenty posts are kept in all" {
  expect skipped_in("r {scattered(20)}") == "" and skipped_in("r {scattered(22)}") == "p0 p1"
}

test "a post that its branch has no room for doesn't count toward the twenty" {
  expect skipped_in("r {scattered(18)} v>r w>r x>r y>r z>r") == "p0 v w"
}

test "the favorite's posts and the opening posts are kept besides" {
  others = "r s v>r w>r x>r y>r z>s t"
  script = each("{others} {scattered(21)}", "{scattered(21)} {others}")
  expect skipped_in(script, favorite: "x") == "p0"
}
