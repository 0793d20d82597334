// Calls the library on the sample records.
import fleet
import json

const sample: [u8] = embed "records.json"

fn main() {
  records = json.decode_strict<fleet.Records>(sample)
  for owed in fleet.resettle(records).credits { Console.print("{owed.customer} {owed.credit}") }
}
