import cli
import io
import system
import ./sampler { MessageError }

// Spells a message in knits and purls.
data Options {
  message: Text,  // the message to knit in
}

Options is cli.Cli { message as "-m --message TEXT" }

fn explain(problem: MessageError) -> Text {
  match problem {
    :blank => "the message is blank"
    :too_long(size) =>
      "the message has {size} characters, and a scarf holds {sampler.max_characters}"
    :not_in_sampler(character) =>
      "the sampler has no {character}, only A to Z, spaces and . , ' ! ?"
  }
}

fn report(exit_code: u8, problem: Str) -> u8 {
  io.report(exit_code, "moths: {system.unquoted_line(problem)}")
}

fn main() -> u8 {
  options = cli.read<Options>("moths") catch e { return cli.report(e) }
  message = sampler.read_message(options.message) catch e { return report(2, explain(e)) }
  Console.print(sampler.stitches_of(message).map(stitch => stitch.name).join(" "))
  0
}
