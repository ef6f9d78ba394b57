// Keeps the records in a file, which other games may have open too.
import bytes
import crc
import io
import ./records { Records, is_merge_of, loses_nothing }

// The file is this line, a checksum of the rest, and then the records.
const heading = "Almost Finished Installing: records\n"

// Play stands still during a save, so it doesn't wait for ever on a game that's stuck in its own.
const patience = 2s

pub data NotRecords { path: Text }

NotRecords is Shown {
  fn text(self) -> LogLine { "{@path}: it's damaged, or isn't a file of records" }
}

fn encode(records: Records) -> List<u8> {
  body = bytes.encode(records)
  concat([heading, crc.crc32(0, body).be_bytes(), body])
}

// What's saved reads back.
claim every records: Records { decode(encode(records)) == records }

fn decode(contents: [u8]) -> Records? {
  rest = try contents.strip_prefix(heading)
  checksum = try rest.be32(0)
  if checksum != crc.crc32(0, rest[4..]) { return none }
  bytes.try_decode<Records>(rest[4..])
}

// Returns no records if there's no file.
pub fn load(path: Path) -> Records {
  claim never uses files except [files.read]

  stat = io.stat(path) else return Records.new()

  // A pipe would keep the game waiting, and some other file may be far too large to read.
  if stat.kind is not :file { fail NotRecords { path: path.display() } }
  file = io.open(path)
  if file.read_exact(0, heading.size) != heading.bytes { fail NotRecords { path: file.name } }
  decode(file.read_all()) else fail NotRecords { path: file.name }
}

// Adds these records to those in the file, which is in `folder`, and returns all that it then
// holds.
pub fn save(folder: Path, path: Path, records: Records) -> Records {
  claim never uses files except [io.make_folders, io.update]

  update(path, records) catch io.Error { reason: :missing, .. } {
    io.make_folders(folder)
    update(path, records)
  }
}

fn update(path: Path, records: Records) -> Records {
  var saved = Records.new()
  io.update(path, wait: patience, contents => {
    saved = merged(contents, records) else fail NotRecords { path: path.display() }
    encode(saved)
  })

  saved
}

// What the file should hold after a save, given what it holds now, or none if that can't be read.
fn merged(contents: [u8]?, ours: Records) -> Records? {
  // **A saved record is never lost,** and a file that can't be read is never replaced.
  claim match contents {
    none => result == ours
    some(had) => if decode(had) is some(theirs) {
      result is some(kept)
        and is_merge_of(theirs, ours, kept)
        and loses_nothing(theirs, kept)
        and loses_nothing(ours, kept)
    } else {
      result is none
    }
  }

  had = contents else return ours
  var all = try decode(had)
  all.merge(ours)
  all
}
