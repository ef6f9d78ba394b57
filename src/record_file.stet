// Keeps the records in a file, which other games may have open too.
import bytes
import crc
import io
import ./records { Records, is_merge_of, loses_nothing }

// The file is this line, a checksum of the rest, and then the records.
const heading = "Almost Finished Installing: records\n"

// Play stands still during a save, so it doesn't wait for ever on a game that's stuck in its own.
const patience = 2s

pub data NotRecords {}

NotRecords is Shown {
  fn text(self) -> LogLine { "the file is damaged, or isn't a file of records" }
}

fn encode(records: Records) -> List<u8> {
  body = bytes.encode(records)
  concat([heading, crc.crc32(0, body).be_bytes(), body])
}

fn decode(contents: [u8]) -> Records? {
  rest = try contents.strip_prefix(heading)
  checksum = try rest.be32(0)
  if checksum != crc.crc32(0, rest[4..]) { return none }
  bytes.try_decode<Records>(rest[4..])
}

// Returns no records if there's no file.
pub fn load(path: Path) -> Records {
  claim never uses files except [files.read]

  file = io.open(path) catch io.Error { reason: :missing | :not_folder, .. } {
    return Records.new()
  }

  // Some other file may be far too large to read.
  if file.read_exact(0, heading.size) != heading.bytes { fail NotRecords {} }
  decode(file.read_all()) else fail NotRecords {}
}

// Adds these records to those in the file, which is in `folder`, and returns all that it then
// holds.
pub fn save(folder: Path, path: Path, records: Records) -> Records {
  claim never uses files except [io.make_folders, io.update]

  io.make_folders(folder)
  var saved = Records.new()
  io.update(path, wait: patience, contents => {
    saved = merged(contents, records)
    encode(saved)
  })

  saved
}

// What the file should hold after a save, given what it holds now.
fn merged(contents: [u8]?, ours: Records) -> Records {
  // **A saved record is never lost,** and a file that can't be read is never replaced.
  claim match contents {
    none => succeeds and result == ours
    some(had) => if decode(had) is some(theirs) {
      succeeds
        and is_merge_of(theirs, ours, result)
        and loses_nothing(theirs, result)
        and loses_nothing(ours, result)
    } else {
      fails
    }
  }

  had = contents else return ours
  var all = decode(had) else fail NotRecords {}
  all.merge(ours)
  all
}
