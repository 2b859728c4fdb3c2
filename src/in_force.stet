// The lines and the overlaps of each request's current revision.
import sql { Row }
import ./access { Requests }
import ./catalog { Line }
import ./overlaps { Overlap }

pub data LineRow { request_id: Int, town_id: Int, line: Line }
pub LineRow is Row

pub fn lines_of(requests: sql.Rows<Requests>) -> sql.Rows<LineRow> {
  """
    select request_id, town_id, item, quantity from {requests}
    join {access.lines()} on line.request_id = request.id and line.revision = request.revision
    """
}

pub data OverlapRow { request_id: Int, town_id: Int, overlap: Overlap }
pub OverlapRow is Row

pub fn overlaps_of(requests: sql.Rows<Requests>) -> sql.Rows<OverlapRow> {
  """
    select request_id, town_id, village_id, item, included, separate from {requests}
    join {access.overlaps()}
      on overlap.request_id = request.id and overlap.revision = request.revision
    """
}
