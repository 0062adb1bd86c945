// A list has ten places at most.
import /support/ways { Way }
import ./helpers { find, on_line, refund, report, shop }

const paths = List.filled_by(30, i => "C{(i + 1).zero_pad(2)}")

fn copies(count: Int, content: Str) -> List<(Str, Str)> {
  paths[..count].map(path => (path[..], content))
}

fn in_copies(count: Int, line: Int) -> Text {
  paths[..count].map(path => "{path}:{line}").join(" ")
}

fn find_line_5(way: Way, after: [(Str, Str)]) -> Text {
  find(way, on_line([("a", shop)], 5), after)
}

test "the first ten copies are listed" {
  way = each(Way.all)
  expect find_line_5(way, copies(each(30, 11, 10), shop))
    == "ambiguous C01:5 C02:5 C03:5 C04:5 C05:5 C06:5 C07:5 C08:5 C09:5 C10:5"
  expect find_line_5(way, copies(2, shop)) == "ambiguous C01:5 C02:5"
}

test "the own file's places count toward the ten" {
  way = each(Way.following, :following_first_format)
  expect find_line_5(way, [("a", shop.repeat(2)[..])] + copies(30, shop))
    == "ambiguous a:5 a:16 {in_copies(8, 5)}"
}

test "the own file's places can fill the list" {
  way = each(Way.following, :following_first_format)
  expect find_line_5(way, [("a", shop.repeat(12)[..])] + copies(1, shop))
    == "ambiguous a:5 a:16 a:27 a:38 a:49 a:60 a:71 a:82 a:93 a:104"
}

test "many copies don't unsettle a comment that's placed in its own file" {
  way = each(Way.following, :following_first_format)
  expect find_line_5(way, [("a", "import os\n{shop}"[..])] + copies(30, shop)) == "placed a:6"
}

test "the best supported places are kept, whatever their paths" {
  edited = shop.replace("note=", "why=")
  expect find_line_5(each(Way.all), copies(12, edited) + [("y", shop), ("z", shop)])
    == "ambiguous y:5 z:5 {in_copies(8, 5)}"
}

test "a place in the own file is offered first, even if the plain way cuts it" {
  twins: [(Str, Str)] = [("a", shop), ("v", shop)]
  replaced = shop.replace("gateway.reverse(payment.token, note=reason)", "print(order.id)")
  after = copies(12, shop) + [("a", replaced[..])]
  expect find(:following, on_line(twins, 5), [("a", replaced)]) == "gone"
  expect find(:plain, on_line(twins, 5), after) == "ambiguous {in_copies(10, 5)}"
  expect find(each(Way.following, :following_first_format), on_line(twins, 5), after)
    == "ambiguous a:5 {in_copies(9, 5)}"
}

// The comment is on the first brace, which is line 7. Once lines are added on one side of it, it's
// outvoted by near copies that fit most of both sides.
const braced = "{refund}}\n{report}}\n"
const steps = List.filled_by(20, i => "s{i} = step{i}(order)\n").join("")
const added_below = "{refund}}\n{steps}{report}}\n"
const added_above = "{refund}{steps}}\n{report}}\n"
const edited_above = braced.replace("now", "today")
const edited_below = braced.replace("monthly", "weekly")
const rewritten = "{refund}pass\n{report}}\n"

fn find_brace(way: Way, after: [(Str, Str)]) -> Text {
  find(way, on_line([("a", braced)], 7), after)
}

test "an untouched line that one side points to is offered, even if ten places outvote it" {
  (content, near_copy, line) = each(
    (added_below, edited_above, 7),
    (added_above, edited_below, 27),
    (added_below, rewritten, 7),
  )

  expect find_brace(each(Way.all), copies(each(9, 10, 15), near_copy) + [("z", content[..])])
    == "ambiguous {in_copies(9, 7)} z:{line}"
}

test "so is the line for each side, if they point to different ones" {
  near_copy = edited_above.replace("monthly", "weekly")
  after = copies(12, near_copy) + [("y", added_below), ("z", added_above)]
  expect find_brace(each(Way.all), after) == "ambiguous {in_copies(8, 7)} z:27 y:7"
}

test "that line is offered even if the places that outvote it fill the own file" {
  crowded = edited_above.repeat(12)
  first_nine = "ambiguous a:7 a:20 a:33 a:46 a:59 a:72 a:85 a:98 a:111"
  way = each(Way.all)
  expect find_brace(way, [("a", crowded + added_below)]) == "{first_nine} a:163"
  expect find_brace(way, [("a", crowded), ("z", added_below)]) == "{first_nine} z:7"
}

test "a copy in another file doesn't stop a side from pointing to a line in the own file" {
  after: [(Str, Str)] = [("a", edited_above.repeat(12) + added_below), ("z", added_below)]
  expect find_brace(each(Way.following, :following_first_format), after)
    == "ambiguous a:7 a:20 a:33 a:46 a:59 a:72 a:85 a:98 a:111 a:163"
}

test "lines that a side fits equally are cut like any others" {
  after = copies(12, edited_above) + [("y", added_below), ("z", added_below)]
  expect find_brace(each(Way.all), after) == "ambiguous {in_copies(10, 7)}"
}
