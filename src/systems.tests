// Made-up coordinate systems, in the ways that surveyors' programs write them.
import random { Rng }
import ./las_files { Record, wkt }

pub type Style = old_wkt | esri_wkt | new_wkt | keys

// Only positions are ever in degrees, and only heights are left unsaid.
pub table Unit  | wkt: Str                            | code: u16 {
  meters        | `"metre",1`                         | 9001
  esri_meters   | `"Meter",1.0`                       | 9001
  feet          | `"foot",0.3048`                     | 9002
  survey_feet   | `"Foot_US",3.048006096012192E-01`   | 9003
  german_meters | `"German legal metre",1.0000135965` | 9031
  kilometers    | `"kilometre",1000`                  | 9036
}

pub fn Unit.is_meter(self) -> Bool { @code == 9001 }

// A system with no `grid` is geographic. One with no `heights` doesn't say what they're in.
pub data System { grid: Unit?, heights: Unit? }

pub fn System.is_in_meters(self) -> Bool {
  @grid is some(unit) and unit.is_meter() and (@heights else unit).is_meter()
}

pub fn System.record(self, style: Style, edit rng: Rng) -> Record {
  text = match style {
    :old_wkt => @old_wkt()
    :esri_wkt => @esri_wkt(edit rng)
    :new_wkt => @new_wkt(edit rng)
    :keys => return @keys()
  }

  wkt(match rng.below(4) {
    0 => text.replace(",", " ,\n    ").replace("[", "[ ")
    1 => text.replace("[", "(").replace("]", ")").lower_ascii()
    else => text
  })
}

// The names mislead on purpose.
const name = `"Foot Hills [ft], ""UNIT[""foot"",0.3048]"""`

fn System.old_wkt(self) -> Text {
  positions = if @grid is some(unit) {
    las_files.grid("{unit.wkt},{`AUTHORITY["EPSG","1"]`}")
  } else {
    copy las_files.degrees
  }

  unit = @heights else return positions
  "COMPD_CS[{name},{positions},VERT_CS[{name},VERT_DATUM[{name},2005],UNIT[{unit.wkt}],AXIS[{name},UP]]]"
}

// The heights come after the positions, or inside them.
fn System.esri_wkt(self, edit rng: Rng) -> Text {
  positions = System { grid: @grid, heights: none }.old_wkt()
  unit = @heights else return positions
  heights = "VERTCS[{name},VDATUM[{name}],PARAMETER[{name},0.0],UNIT[{unit.wkt}]]"
  if rng.chance(0.5) {
    "{positions},{heights}"
  } else {
    "{positions[..positions.size - 1]},{heights}]"
  }
}

// An ellipsoid, a parameter and an extent have units of their own, and a bound system names a
// second one that it can be turned into. None of those says what the points are in.
fn System.new_wkt(self, edit rng: Rng) -> Text {
  other = "LENGTHUNIT[{Unit.all[rng.below(Unit.all.size)].wkt}]"
  degree = `ANGLEUNIT["degree",0.0174532925199433]`
  datum = "DATUM[{name},ELLIPSOID[{name},20926202,293.5,{other}]],PRIMEM[{name},0,{degree}]"
  usage =
    "USAGE[SCOPE[{name}],VERTICALEXTENT[-1000,0,{other}],TIMEEXTENT[2013-01-01T12:00Z,{name}]]"
  geographic = ["GEOGCRS", "GEOGRAPHICCRS", "GEODCRS", "GEODETICCRS"][rng.below(4)]
    + "[{name},{datum},{axes(`ellipsoidal`, [`north`, `east`], degree, edit rng)}]"

  var text = copy geographic
  if @grid is some(unit) {
    text = ["PROJCRS", "PROJECTEDCRS"][rng.below(2)]
      + "[{name},{[`BASEGEOGCRS`, `BASEGEODCRS`][rng.below(2)]}[{name},{datum}],"
      + "CONVERSION[{name},METHOD[{name}],PARAMETER[{name},-123,{degree}],PARAMETER[{name},5E5,{other}]],"
      + "{axes(`Cartesian`, [`east`, `north`], length(unit, edit rng), edit rng)},{usage}]"
  }

  if rng.chance(0.3) {
    text = "BOUNDCRS[SOURCECRS[{text}],TARGETCRS[{geographic}],"
      + "ABRIDGEDTRANSFORMATION[{name},METHOD[{name}],PARAMETER[{name},1.5,{other}]]]"
  }

  unit = @heights else return text
  "COMPOUNDCRS[{name},{text},{[`VERTCRS`, `VERTICALCRS`][rng.below(2)]}[{name},VDATUM[{name}],"
    + "{axes(`vertical`, [`up`], length(unit, edit rng), edit rng)},{usage}]]"
}

fn length(unit: Unit, edit rng: Rng) -> Text {
  "{[`LENGTHUNIT`, `UNIT`][rng.below(2)]}[{unit.wkt},ID[{name},{unit.code}]]"
}

// Each axis has the unit, or it comes once after them all.
fn axes(kind: Str, ways: [Str], unit: Str, edit rng: Rng) -> Text {
  (in_each, at_end) = if rng.chance(0.5) { (",{unit}", "") } else { ("", ",{unit}") }
  "CS[{kind},{ways.size}],{ways.map(way => "AXIS[{name},{way}{in_each}]").join(",")}{at_end}"
}

// Key 2054 is the unit of a system's angles, and 2052 is that of its ellipsoid.
fn System.keys(self) -> Record {
  var keys: List<[u16; 4]> = [
    [1024, 0, 1, if @grid is none { 2 } else { 1 }],
    [1026, 34_737, 20, 0],
    [2052, 0, 1, 9002],
    [2054, 0, 1, 9102],
  ]

  if @grid is some(unit) { keys.push([3076, 0, 1, unit.code]) }
  if @heights is some(unit) { keys.push([4099, 0, 1, unit.code]) }
  las_files.keys(keys)
}
