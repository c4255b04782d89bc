// What's in the save file: a line with a checksum, and then the catalog as JSON. Without the
// checksum, one damaged byte could change a score or a plan and still be read.
import crc
import json
import ./catalog { Catalog }

const header_size = 9

pub fn encode(houses: Catalog) -> List<u8> {
  // Every house and every score reads back as it was written.
  claim decode(result) == houses

  body = json.encode(houses)
  concat([header(body), body])
}

// Returns none if it's damaged.
pub fn decode(saved: [u8]) -> Catalog? {
  body = try saved.slice(header_size, saved.size)
  if saved[..header_size] != header(body).bytes { return none }
  json.decode_saved<Catalog>(body) catch _ { none }
}

fn header(body: [u8]) -> Text { "{crc.crc32(0, body).hex(8)}\n" }
