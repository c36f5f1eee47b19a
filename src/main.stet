// homework COMMAND CLASS
//
// Gathers pupils' work into marking folders, and returns what the teacher has marked.
import cli
import io
import ./class

// Collects homework from pupils' folders, and returns it once it's marked.
type Command =
  | init(class: cli.File)  // make a folder for a class

Command is cli.Cli

fn run(command: Command) -> u8 {
  match command {
    :init(folder) => {
      class.create(folder.path())
      Console.print(
        "List the assignments in assignments.txt, and give each pupil a folder in pupils/."
      )
      0
    }
  }
}

fn main() -> u8 {
  command = cli.read<Command>("homework") catch e { return cli.report(e) }
  run(command) catch e { io.report(2, "homework: {e}") }
}
