import ./leasing/right as rights { Right, Standing }
import ./leasing/samples { day, right, space }
import ./leasing/space as spaces { Space }

// As many suites as a space may have.
fn floor(first: Int, last: Int) -> Space {
  names = Set.of(List.filled_by(suites_per_space, n => "{n}"))
  Space { suites: names, first_day: day(first), last_day: day(last) }
}

// Enough of these rows to use up the mentions of suites.
const floors = suite_mentions / suites_per_space

fn copies(count: Int, option: Right) -> Map<Text, Right> {
  Map.of_pairs(List.filled_by(count, n => ("{n}", option)))
}

fn has_room(book: Book, addition: Str) -> Bool {
  {
    match addition {
      "option" => check_new_option(book)
      "occupancy" => check_new_occupancy(book)
      else => check_new_request(book)
    }
  } catch _ {
    return false
  }

  true
}

test "a property whose options have all been waived can take a request" {
  waived = Right { ..right(:expansion, floor(100, 200)), standing: :waived }
  var book = Book(day(1), rights: copies(floors, waived))
  book.request("new", "newco", space("A", 100, 200), "agent")
  expect has_room(book, "request")
}

test "an option takes up room just while its tenant can still use it" {
  (standing, notice_until) = (each(Standing.all), each(9, 10, 11))
  option = Right { ..right(:expansion, floor(100, 200), (1, notice_until)), standing }
  book = Book(day(10), rights: copies(floors + 1, option))
  can_be_used = standing is :held | :noticed and notice_until >= 10
  expect has_room(book, each("option", "occupancy", "request")) == not can_be_used
}

test "an option counts toward the 2,000 just while it's live or noticed" {
  (standing, notice_until) = (each(Standing.all), each(9, 10, 11))
  option = Right { ..right(:expansion, space("A", 100, 200), (1, notice_until)), standing }
  others = each(1_999, 2_000)
  var book = Book(day(10), rights: copies(others, option))
  book.record_right("new", right(:renewal, space("B", 100, 200)))
  counts = standing is :noticed or (standing is :held and notice_until >= 10)
  expect has_room(book, "option") == (others < 2_000 or not counts)
}

test "an agent who has used up the property's room doesn't keep a tenant's option out" {
  var book = Book(day(1))
  for n in 0..floors {
    book.request(n.zero_pad(3), "newco", floor(1000 + n, 1000 + n), "agent")
    expect has_room(book, "request")
  }

  book.record_right("renewal", right(:renewal, space("A", 100, 200)))
  expect has_room(book, "option") and not has_room(book, "request")
}
