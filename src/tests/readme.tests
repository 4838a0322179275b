// Follows the example in README.md.
import server/scenarios
import ../main { events_of, in_london, press, screen_after, start, write_sample }
import ./keyboard { left }

const readme: Str = embed "../../README.md"

test "the example in README.md runs as shown" with scenarios {
  in_london(() => {
    write_sample()
    program = start()
    picture = screen_after(program, "le{left}")
      .lines()
      .map(line => if line.is_empty() { "" } else { "    {line}" })
    expect readme.contains(picture.join("\n"))

    for (keys, message) in [
      ("uupEELLN..\r", "Left out 5 shifts because of leave."),
      ("\r\r", "Ben Whitlock takes the early on Mon 1 Feb."),
      ("f", "Added 284 shifts. No post is unfilled from 1 to 28 Feb."),
    ] {
      press(program, keys, message)
      expect readme.contains(message)
    }

    program.type_text("sq")
    expect program.wait_for_exit(5s) == 0 and events_of("Amara Okafor") == 17
  })
}
