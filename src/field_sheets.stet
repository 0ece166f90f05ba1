// A fieldworker brings back a whole interview as a spreadsheet. download.stet has the empty sheet.
import server/backend { User }
import ./access
import ./sheet_file
import ./sheet_preview { PreviewRow }
import ./state { State }

// The file comes as plain bytes, since only a mutation can take an upload, and a mutation's reply
// is saved.
export query preview(user: User, db: State, file: List<u8>) -> List<PreviewRow> {
  access.permit(user, :fieldwork)
  sheet_preview.rows_for(db, user, sheet_file.read_rows(file))
}
