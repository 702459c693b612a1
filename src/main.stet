// keepup PROJECT
import cli
import io
import ./project

// Lists a project's previews.
data Arguments { project: cli.File }

Arguments is cli.Cli { project as "PROJECT" }

fn main() -> u8 {
  arguments = cli.read<Arguments>("keepup") catch e { return cli.report(e) }
  plan = project.parse(io.read(arguments.project.path())) catch e {
    return io.report(2, "keepup: {e}")
  }

  for preview in plan.previews() { Console.print(preview.name()) }
  0
}
