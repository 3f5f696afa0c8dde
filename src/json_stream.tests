import system { FakeStdin }
import tasks

// The text arrives `piece` bytes at a time.
fn slow_pipe(text: [u8], piece: Size) -> FakeStdin {
  var pipe = FakeStdin.new("")
  for i in 0..text.size.ceil_div(piece) {
    pipe.after(Duration.from_ms(i + 1), text[i * piece..].first_items(piece))
  }

  pipe
}

fn skip_input() {
  var stream = JsonStream(io.stdin())
  stream.skip_value()
  stream.finish()
}

fn mistake_in(text: [u8], piece: Size = 1) -> Text? {
  with Stdin = slow_pipe(text, piece) {
    skip_input() catch BrokenJson(e) { return e.message }
  }

  none
}

fn is_json(text: [u8]) -> Bool {
  _ = json.parse_with(text, json.Options { allow_duplicates: true, from_request: true }) catch _ {
    return false
  }

  true
}

const sample =
  ` {"a": [0, -1.50e+3, 2E7, true, false, null, {}, [ ]], "\"}]\u00e9\\": {"é😀": ""}} `

test "a damaged text is accepted just if the standard parser accepts it" {
  set_time_limit(120s)
  at = each(0..sample.size)
  for byte in concat([`"\,:[]{}0-.eu `, [0, 10, 12, 127, 128, 195, 255]]) {
    for end in [at, at + 1, sample.size] {
      text = concat([sample.bytes[..at], [byte], sample.bytes[end..]])
      expect (mistake_in(text, piece: at + 1) is none) == is_json(text)
    }
  }
}

test "a mistake is reported where it is" {
  expect mistake_in(sample) is none
  expect mistake_in("[1 2]") == "expected a comma or a closing bracket, at byte 4 of the JSON"
  expect mistake_in(`{"a":"b`) == "expected a closing quote, at byte 8 of the JSON"
  expect mistake_in("[] []") == "expected the end of the input, at byte 4 of the JSON"
}

test "values are read whole, however the input is cut up" {
  var found = List<Text>()
  with Stdin = slow_pipe(sample, each(1..=9)) {
    var top = JsonStream(io.stdin())
    top.each_member((edit member, name) => {
      found.push(name)
      if name == "a" {
        member.each_item((edit item) => found.push(item.read_value().json()))
      } else {
        found.push(member.read_value().json())
      }
    })
  }

  expect found.join(" ") == `a 0 -1.50e+3 2E7 true false null {} [] "}]é\ {"é😀":""}`
}

test "a value that's skipped takes no memory, and may be nested deeply" {
  set_time_limit(120s)
  text = each(
    "[{"[1,2],".repeat(200_000)}3]",
    "\"{"é".repeat(600_000)}\"",
    "{" ".repeat(600_000)}{"1".repeat(600_000)}",
    "{"[".repeat(50_000)}{"]".repeat(50_000)}",
  )
  with Stdin = FakeStdin.new(text) {
    tasks.isolated(limits: tasks.Limits { memory: 500_000 }, () => skip_input())
  }
}
