// The command line.
import cli
import cores
import io
import system
import ./draft
import ./grid { Rect }
import ./landscape { Landscape }
import ./picture
import ./plan { Positive, Tiling }
import ./report
import ./sample
import ./saving
import ./specks { MinGreen }
import ./survey
import ./terrain { Terrain }

// Drafts an orienteering map from airborne laser points.
type Command =
  | draw(files: Files, Draw)  // draw a map from LAS files
  | sample(Sample)            // make up a survey, to try the program on

type Files = List<cli.File> where it.size > 0
type Meters = Decimal(2)
type ContourInterval = Meters where it.units > 0, "has to be above 0"

data Draw {
  out: cli.File,  // where map.png, map.pgw and map.dxf go
  contours: ContourInterval = Meters.units(500),  // the height between contours
  lines: Bool,  // also save the contours and cliffs as lines, in map.dxf
  min_green: MinGreen = 1,  // leave out patches of green that have fewer square meters than this
  tile: Positive = 1536,  // the side of a tile
  tile_points: Positive = 16_000_000,  // subdivide a tile that has more points than this
  threads: Positive?,  // use no more threads than this
  max_area: Positive = 2000,  // refuse a map of more square kilometers than this
}

data Sample {
  out: cli.File,                // the LAS file to write
  side: sample.Side = 1000,     // meters along each side
  density: sample.Density = 8,  // pulses for each square meter
  seed: u32 = 1,                // which forest
}

Command is cli.Cli

Draw is cli.Cli {
  out as "-o --out FOLDER", contours as "--contours METERS", tile as "--tile METERS"
}

Sample is cli.Cli { out as "-o --out FILE", side as "--side METERS" }

type Refusal = no_points | too_wide(Rect)

Refusal is Shown {
  fn text(self) -> Text {
    match self {
      :no_points => "there are no points to draw"
      :too_wide(area) => {
        "the points reach from {area.west}, {area.south} to {area.east}, {area.north}, "
          + "so look for a stray point or file, or else raise --max-area"
      }
    }
  }
}

fn draw_map(files: Files, options: Draw) {
  if options.threads is some(threads) { cores.at_most(threads) }
  sources = survey.open(files.map(file => file.path()))

  // The scratch files go beside the map, since the temporary folder is often kept in memory.
  folder = options.out.path()
  io.make_folders(folder)
  loaded = survey.load(sources, folder)

  area = loaded.index.extent else fail Refusal.no_points
  if area.cell_count().ceil_div(1_000_000) > options.max_area { fail Refusal.too_wide(area) }

  tiling = Tiling { side: options.tile, max_points: options.tile_points, threads: cores.count() }
  terrain: Terrain? = if options.lines { Terrain(area, folder) } else { none }
  drafted = draft.draw(loaded, area, tiling, options.contours.units, options.min_green, terrain)
  loaded.free_scratch()
  var summary = report.summary(drafted)
  (png, world_file) = ((take drafted.picture).into_png(), picture.world_file(area))
  if saving.save_map(folder, png, world_file, terrain, options.contours.units) is some(totals) {
    summary.add(report.lines_section(totals))
  }

  io.write_stdout(summary)
}

fn make_sample(options: Sample) {
  land = Landscape { seed: options.seed }
  count = sample.save(options.out.path(), land, options.side, options.density)
  Console.print("{count.with_commas()} points")
}

fn main() -> u8 {
  command = cli.read<Command>("forestmap") catch e { return cli.report(e) }
  if command is :draw(_, options) and options.lines and options.contours < Meters.units(25) {
    return cli.report(cli.invalid("forestmap", "--lines needs --contours of at least 0.25"))
  }

  match command {
    :draw(files, options) => draw_map(files, options)
    :sample(options) => make_sample(options)
  } catch e {
    return io.report(1, "forestmap: {system.unquoted_line("{e}")}")
  }

  0
}
