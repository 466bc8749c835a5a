// Stores each line's codings, under the months that they count from.
import json
import sql { Row }
import time { YearMonth }
import server/db { Tx }
import ./access { Turn, Viewer }
import ./shares { Coding }

pub data LineCoding is Row {
  line_id: Int,
  month: YearMonth,
  shares: json.AsText<Coding>,
  is_correction: Bool = false,
}

// Each of these replaces any other that its line has been given since the last closing.
pub fn save(edit tx: Tx, turn: Turn, codings: [LineCoding]) {
  replacing: sql.Conflict<access.Codings, sql.Everyone> = """
    (line_id, month) do update set shares = excluded.shares, is_correction = excluded.is_correction
    """
  _ = tx.insert_all(turn.codings(), codings, replacing)
}

// Returns the coding that counts in `month`, for each of these lines that has one.
pub fn as_of(
  edit tx: Tx,
  viewer: Viewer,
  month: YearMonth,
  line_ids: [Int],
) -> Map<Int, LineCoding> {
  found = tx.all<LineCoding>("""
    select latest.* from unnest({line_ids}::bigint[]) wanted (id)
    cross join lateral (
      select * from {access.codings(viewer)}
      where coding.line_id = wanted.id and coding.month <= {month}
      order by coding.month desc limit 1) latest
    """)
  Map.of(found, coding => (coding.line_id, coding))
}

// Like `as_of`, for the month before this one.
pub fn before(
  edit tx: Tx,
  viewer: Viewer,
  month: YearMonth,
  line_ids: [Int],
) -> Map<Int, LineCoding> {
  as_of(edit tx, viewer, month.plus_months(-1) else return Map(), line_ids)
}
