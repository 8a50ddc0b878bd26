// A slow model of a row's share, which counts a plain list of episodes.

pub type Choice = Int where 0 <= it < 3
pub data Episode { car: Choice, version: Choice, code: Choice, month: Choice }

pub const versions: List<Text> = ["a", "b", "null"]

pub fn slow_share(row: Episode, counted: [Episode]) -> Text {
  part = counted.count(it => it.version == row.version and it.code == row.code)
  whole = counted.count(it => it.version == row.version)
  tenths = (2000 * part + whole) / (2 * whole)
  "P{row.code} on {versions[row.version]}: {part} of {whole}, {tenths / 10}.{tenths % 10}"
}
