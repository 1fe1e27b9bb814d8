// Replays the example in README.md.
import server/scenarios
import ./helpers { eve_token, receive, send, with_cooks }

with scenarios

const readme: [u8] = embed "../../README.md"

test "the example runs as it's shown" {
  text = readme.utf8_lossy().replace("change-this-to-a-random-token", eve_token)
  with_cooks([], () => {
    var shown = Map<Text, Text>(), received = Map<Text, Text>()
    for line in text.lines() {
      (speaker, some(said)) = (line.strip_prefix("    ") else continue).cut(' ') else continue
      if speaker.strip_suffix(">") is some(name) {
        received.get_or_insert(name, "").add(send("{name}'s terminal", said))
      } else if speaker.strip_suffix("<") is some(name) {
        shown.get_or_insert(name, "").add("{said}\n")
      }
    }

    expect shown.keys() == ["ann", "bob", "eve"]
    for name, lines in shown {
      expect received[name] + receive("{name}'s terminal") == lines
    }
  })
}
