// A small map, and runs of it, that the tests share.
import ./cases { Cases }
import ./figures { FigureMap }

pub const map_text = """
  figure,fed_by,tolerance
  pay,,
  tax,pay,0.02
  fee,,
  net,tax fee,0.02
  """

pub const run_header = "case,age,pay,tax,fee,net\n"

pub fn sample_map() -> FigureMap { figures.parse(map_text) }
pub fn sample_run(rows: Str) -> Cases { cases.parse_run(run_header + rows, sample_map()) }
