import ./samples { file_of, header, lee }

fn found(rows: Str) -> Look { :contents(copy "{header}{rows}".bytes) }

test "a change is reported once, at the second look" {
  var follower = Follower.new(found(""))
  expect follower.observe(found("{lee},")) is none
  expect follower.observe(found("{lee},")) == file_of("{lee},")
  expect follower.observe(found("{lee},")) is none
}

test "a file that's caught while it's being saved isn't believed" {
  var follower = Follower.new(found("{lee},"))
  for look in [
    Look.unreadable("missing"),
    :contents([]),
    found(""),
    found("{lee},"),
    found("{lee},"),
  ] {
    expect follower.observe(look) is none
  }
}
