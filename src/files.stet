// Reads a stored trace or report. The limits on a trace keep both to tens of megabytes.
import server/attachments
import server/blobs
import ./state { database }

pub fn read(file: attachments.File) -> List<u8> {
  var contents = List<u8>()
  contents.reserve(file.blob.size)
  blobs.read(
    database.upload_folder(),
    file.blob,
    0,
    file.blob.size,
    chunk => contents.extend(chunk),
  )
  contents
}
