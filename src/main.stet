// The command line.
import cli
import io
import ./landscape { Landscape }
import ./sample

// Drafts an orienteering map from airborne laser points.
type Command =
  | sample(Sample)  // make up a survey, to try the program on

data Sample {
  out: cli.File,                // the LAS file to write
  side: sample.Side = 1000,     // meters along each side
  density: sample.Density = 8,  // pulses for each square meter
  seed: u32 = 1,                // which forest
}

Command is cli.Cli
Sample is cli.Cli { out as "-o --out FILE", side as "--side METERS" }

fn make_sample(options: Sample) {
  land = Landscape { seed: options.seed }
  count = sample.save(options.out.path(), land, options.side, options.density)
  Console.print("{count.with_commas()} points")
}

fn main() -> u8 {
  command = cli.read<Command>("forestmap") catch e { return cli.report(e) }
  match command {
    :sample(options) => make_sample(options)
  } catch e {
    return io.report(1, "forestmap: {e}")
  }

  0
}
